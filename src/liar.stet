// The ways that a simulated receiver can lie. A liar follows the honest rules, and then everything
// that it would have sent is distorted here.
import random { Rng }
import ./address
import ./clusters { Node }
import ./county { Entry }
import ./message { Message }
import ./report { Report, window }

pub type Lie =
  | boast    // Confirms every entry that could ever exist, and passes none on.
  | deny     // Reports gaps where it has entries, to provoke resends.
  | forge    // Puts another change in each entry that it passes on.
  | mute     // Says nothing.
  | erratic  // Chooses again for each message, so that no two listeners hear the same story.

// This is written as `r2:boast`.
pub data Liar { receiver: Size, lie: Lie }

pub Liar is Shown {
  fn text(self) -> Text { "{Node.receiver(@receiver)}:{@lie.name}" }
}

pub Liar is FromText {
  misfit = "must look like r2:boast, with boast, deny, forge, mute or erratic"

  fn read(text: Str) -> Liar? {
    (name, some(lie)) = text.cut(':') else return none
    some(:receiver(receiver)) = Node.parse(name) else return none
    Liar { receiver, lie: try Lie.from_name(lie) }
  }
}

const highest_progress: Size = Size.largest()

// Returns what the liar sends in place of the truth, if it sends anything.
pub fn Lie.distort(self, truth: Message, edit rng: Rng) -> Message? {
  // A liar can only copy a certificate.
  claim if result is some(:entry(told, _)) {
    truth is :entry(entry, _) and told.certificate == entry.certificate
  }

  match (self, truth) {
    (:boast, :report(_)) => stuck_at(highest_progress)
    (:deny, :report(report)) => stuck_at(max(report.progress - window / 2, 0))
    (:forge, :entry(entry, purpose)) => {
      :entry(Entry { ..entry, change: address.made_up_change(edit rng) }, purpose)
    }
    (:deny, :entry(_, _)) | (:forge, :report(_)) => truth
    (:boast, :entry(_, _)) | (:mute, _) => none
    (:erratic, _) => {
      lie = Lie.all[rng.below(Lie.all.size)]
      if lie is :erratic { truth } else { lie.distort(truth, edit rng) }
    }
  }
}

fn stuck_at(progress: Size) -> Message { :report(Report { progress, gaps: [true; window] }) }

expect Liar.read("r2:boast") == Liar { receiver: 2, lie: :boast }
expect Liar.read(each("", "r2", "r2:", "r2:fib", "s2:boast")) is none

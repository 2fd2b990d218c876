// Tells what happens to one entry during a run.
import ./clusters { Node }
import ./county { Entry, Position }
import ./message { Outgoing, Purpose }
import ./timing { Tick }

pub type Story { followed: Position?, pub readonly text: Text }

// A story that follows no entry stays empty.
pub fn Story.new(followed: Position?) -> Story { Story { followed, text: "" } }

pub fn Story.note_commit(edit self, entry: Entry, now: Tick) {
  if @followed == entry.position {
    @tell(now, "the county commits entry {entry.position}: {entry.change}")
  }
}

pub fn Story.note_send(edit self, from: Node, outgoing: Outgoing, arrival: Tick?, now: Tick) {
  :entry(entry, purpose) = outgoing.message else return
  if @followed != entry.position { return }

  what = if entry.is_genuine() { "it" } else { "a forgery" }
  fate: Text = if arrival is some(tick) { "due at {tick}" } else { "lost" }
  @tell(now, "{from} {action(purpose, what)} {outgoing.to} ({fate})")
}

// A sender's progress is how many entries it has discarded, and a receiver's how many it applied.
pub fn Story.note_progress(edit self, node: Node, before: Size, after: Size, now: Tick) {
  if @followed is some(position) and before <= position < after {
    @tell(now, match node {
      :sender(_) => "{node} has a quorum, and discards it"
      :receiver(_) => "{node} applies it"
    })
  }
}

fn Story.tell(edit self, now: Tick, event: Str) { @text.add("tick {now}: {event}\n") }

fn action(purpose: Purpose, what: Str) -> Text {
  match purpose {
    :first => "sends {what} to"
    :resend => "resends {what} to"
    :share => "shares {what} with"
    :repair => "uses {what} to repair"
  }
}

// Values that several modules' tests share.
import ./address { Address, Change, Resident }
import ./clusters { Clusters }
import ./county { County, Entry }
import ./cut { Cut }
import ./cut_index { CutIndex }
import ./latency { Delay, Latency }
import ./scenario { Scenario }

// A committed stream in which entry n moves resident n % 3 to house n.
pub fn stream(size: Size) -> List<Entry> {
  var source = County.new()
  List.filled_by(size, n => {
    source.commit(Change { resident: Resident(n % 3), address: Address { house: n, street: :elm } })
  })
}

pub const four_by_four = Clusters { senders: 4, receivers: 4, max_liars: 1 }

// The patience of those clusters at the usual latency.
pub const usual_patience = 21

pub fn calm(entries: Size) -> Scenario {
  Scenario { clusters: four_by_four, entries, rate: 4, seed: 1, give_up: 5000 }
}

pub fn ticks(fastest: Delay, slowest: Delay) -> Latency { Latency { fastest, slowest } }

pub fn parse_cut(text: Str) -> Cut { Cut.read(text) else panic("the test's cut is valid") }

// Reads cuts that are separated by spaces.
pub fn cuts(text: Str) -> CutIndex { CutIndex.new(text.words().map(parse_cut)) }

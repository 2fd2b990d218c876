// Values that several modules' tests share.
import ./address { Address, Change, Resident }
import ./clusters { Clusters }
import ./county { County, Entry }

// A committed stream in which entry n moves resident n % 3 to house n.
pub fn stream(size: Size) -> List<Entry> {
  var source = County.new()
  List.filled_by(size, n => {
    source.commit(Change { resident: Resident(n % 3), address: Address { house: n, street: :elm } })
  })
}

pub const four_by_four = Clusters { senders: 4, receivers: 4, max_liars: 1 }

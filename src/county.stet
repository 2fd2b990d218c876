// The county's committed stream. This stands in for the consensus inside the county's cluster.
import ./address { Change }

// An entry's place in the stream, counting from 0.
pub type Position = Size

// Stands in for the signatures of the county's cluster. Its fields are private, so a node can copy
// a certificate, but can't make or alter one.
pub type Certificate { position: Position, change: Change }

// Anyone can make or alter an entry, so a receiver has to ask whether it's genuine.
pub data Entry { position: Position, change: Change, certificate: Certificate }

pub fn Entry.is_genuine(self) -> Bool {
  claim result == (self == @certificate.issued_for())

  @certificate.position == @position and @certificate.change == @change
}

spec fn Certificate.issued_for(self) -> Entry {
  Entry { position: @position, change: @change, certificate: self }
}

// A copied certificate is no use for any other change, or at any other position.
pub proof fn a_certificate_fits_one_entry(original: Entry, other: Entry) {
  require original.is_genuine(), other.certificate == original.certificate
  claim other.is_genuine() == (other == original)
}

pub type County { pub readonly committed: Size }

pub fn County.new() -> County { County { committed: 0 } }

pub fn County.commit(edit self, change: Change) -> Entry {
  claim result.is_genuine() and result.change == change

  // No position is skipped or certified twice.
  claim result.position == old @committed and @committed == old @committed + 1

  position = @committed
  @committed += 1
  Entry { position, change, certificate: Certificate { position, change } }
}

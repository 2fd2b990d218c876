// The made-up address changes that the county sends to the state.
import random { Rng }

const residents = 500
const houses_per_street = 200

pub table Street | title: Str {
  alder          | "Alder Way"
  brook          | "Brook Lane"
  canal          | "Canal Street"
  dairy          | "Dairy Road"
  elm            | "Elm Court"
}

// A resident's registration number.
pub type Resident = distinct Int
pub data Address { house: Int, street: Street }
pub data Change { resident: Resident, address: Address }

pub Change is Shown {
  fn text(self) -> Text {
    "resident {Int(@resident)} moves to {@address.house} {@address.street.title}"
  }
}

// There are few residents, so most move several times and the order of the changes matters.
pub fn made_up_change(edit rng: Rng) -> Change {
  resident = Resident(rng.between(1, residents))
  house = rng.between(1, houses_per_street)
  street = Street.all[rng.below(Street.all.size)]
  Change { resident, address: Address { house, street } }
}

expect "{Change { resident: Resident(7), address: Address { house: 12, street: :elm } }}"
  == "resident 7 moves to 12 Elm Court"

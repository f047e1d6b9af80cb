// Which puzzle is open, and its address.
import ./rules/link { Made, code_of }
import ./rules/puzzle { Puzzle }
import ./rules/trail { trail }
import ./rules/wild { HerdNumber, herd_count, wild_herd }

pub type Destination = corral(Size) | wild(HerdNumber) | made(Made)

// People count the corrals from 1.
pub fn corral_numbered(text: Str) -> Destination? {
  number = try text.to_int()
  if 1 <= number <= trail.size { :corral(number - 1) } else { none }
}

pub fn wild_numbered(text: Str) -> Destination? { :wild(try HerdNumber.of(try text.to_int())) }

pub fn Destination.address(self) -> Href {
  match self {
    :corral(at) => "?corral={at + 1}"
    :wild(number) => "?wild={number}"
    :made(made) => "?made={code_of(made.draft)}"
  }
}

// The workshop's address names the puzzle that's open behind it, which is the one that it can copy.
pub fn Destination.workshop_address(self) -> Href { "{@address()}&workshop=draft" }
pub fn Destination.trial_address(self) -> Href { "{@address()}&workshop=trial" }

pub fn Destination.puzzle(self) -> Puzzle {
  match self {
    :corral(at) => trail[at]
    :wild(number) => wild_herd(number)
    :made(made) => made.puzzle()
  }
}

pub fn Destination.caption(self) -> Text {
  match self {
    :corral(at) => "Corral {at + 1} of {trail.size}"
    :wild(number) => "Wild herd {number}"
    :made(_) => "Made by a player"
  }
}

pub fn Destination.next(self) -> Destination? {
  match self {
    :corral(at) if at + 1 < trail.size => :corral(at + 1)
    :corral(_) => :wild(1)
    :wild(number) => :wild(number % herd_count + 1)
    :made(_) => none
  }
}

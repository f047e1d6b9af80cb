// Which puzzle is open, and its address.
import ./rules/puzzle { Puzzle }
import ./rules/trail { trail }

pub type Destination = corral(Size)

// People count the corrals from 1.
pub fn corral_numbered(text: Str) -> Destination? {
  number = try text.to_int()
  if 1 <= number <= trail.size { :corral(number - 1) } else { none }
}

pub fn Destination.address(self) -> Href {
  match self {
    :corral(at) => "?corral={at + 1}"
  }
}

pub fn Destination.puzzle(self) -> Puzzle {
  match self {
    :corral(at) => trail[at]
  }
}

pub fn Destination.caption(self) -> Text {
  match self {
    :corral(at) => "Corral {at + 1} of {trail.size}"
  }
}

pub fn Destination.next(self) -> Destination {
  match self {
    :corral(at) => :corral((at + 1) % trail.size)
  }
}

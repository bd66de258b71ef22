// A view says, for each location, the position of the newest store that has been seen in that
// location's history. Position 0 is the initial store, which everyone has seen.
import bytes { Bytes }

// Trailing zeros are left out, so an empty view has seen only the initial stores.
pub type View { positions: List<Size> = [] }

pub View is Bytes

pub fn View.new() -> View {
  claim result.is_empty()

  View {}
}

pub fn View.at(self, location: Size) -> Size { @positions.get(location) else 0 }

pub spec fn View.is_empty(self) -> Bool {
  every location: Size { @at(location) == 0 }
}

// Whether this view has seen all that the other one has.
pub spec fn View.covers(self, other: View) -> Bool {
  every location: Size { @at(location) >= other.at(location) }
}

// Records that a store was seen. Seeing an older one changes nothing.
pub fn View.see(edit self, location: Size, position: Size) {
  claim @at(location) == max((old self).at(location), position)
  claim every other: Size {
    if other != location { @at(other) == (old self).at(other) }
  }

  if position <= @at(location) { return }
  @positions.grow_to(location + 1, 0)
  @positions[location] = position
}

pub fn View.inherit(edit self, other: View) {
  claim every location: Size {
    @at(location) == max((old self).at(location), other.at(location))
  }

  for location, position in other.positions { @see(location, position) }
}

// Keeps the view on the same store, when a new one is inserted just after position `after`.
pub fn View.follow_insertion(edit self, location: Size, after: Size) {
  claim @follows(old self, location, after)

  if @at(location) > after { @positions[location] += 1 }
}

// Whether this view names the same stores as `earlier` did before such an insertion.
pub spec fn View.follows(self, earlier: View, location: Size, after: Size) -> Bool {
  every each: Size {
    @at(each)
      == earlier.at(each) + if each == location and earlier.at(each) > after { 1 } else { 0 }
  }
}

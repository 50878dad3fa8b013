// What has become of a work. A painter's `first` comes before anyone's `extra` one, and `wall` is a
// position in the plan's list.
pub type Standing = first(wall: Size) | extra(wall: Size) | reserve | withdrawn

// The hanging and its claims both call this, so only its own claim would notice a mistake.
pub fn Standing.wall(self) -> Size? {
  claim every wall: Size {
    (result == wall) == (self == :first(wall) or self == :extra(wall))
  }

  match self {
    :first(wall) | :extra(wall) => wall
    :reserve | :withdrawn => none
  }
}

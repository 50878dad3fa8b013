// Walls, and lengths, which are all in whole centimeters. A form shows the message that follows
// each `where`.

pub type Length = Int where 1 <= it <= 100_000, "Enter whole centimeters, from 1 to 100,000."
pub type Gap = Int where 0 <= it <= 500, "Enter whole centimeters, from 0 to 500."

pub const max_walls = 12

pub type WallName = Text
  where not it.is_blank() and it.char_count() <= 40, "Enter a name of up to 40 characters."

// The form goes by `id` to tell which wall has been renamed, moved or removed.
pub data Wall { key id: Int, name: WallName, width: Length }

pub type Walls = List<Wall>
  where 1 <= it.size <= max_walls and has_own_ids(it), "List from 1 to 12 different walls."

fn has_own_ids(walls: [Wall]) -> Bool {
  walls.all(wall => walls.count(other => other.id == wall.id) == 1)
}

// Paintings hang in one row on each wall, with `gap` between neighbors.
pub data Layout { walls: Walls, gap: Gap = 10 }

pub const main_wall_name: WallName = "Main wall"

pub fn one_wall(width: Length, gap: Gap = 10) -> Layout {
  Layout { walls: [Wall { id: 0, name: main_wall_name, width }], gap }
}

// The rules and the mutations both call this, so only its claim would notice a mistake.
pub fn Layout.is_wide_enough_for(self, width: Length) -> Bool {
  claim result == any wall in @walls { width <= wall.width }

  @walls.any(wall => width <= wall.width)
}

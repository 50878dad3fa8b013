// Lengths, which are all in whole centimeters. A form shows the message that follows each `where`.

pub type Length = Int where 1 <= it <= 100_000, "Enter whole centimeters, from 1 to 100,000."
pub type Gap = Int where 0 <= it <= 500, "Enter whole centimeters, from 0 to 500."

// Paintings hang in one row, with `gap` between neighbors.
pub data Wall { width: Length, gap: Gap = 10 }

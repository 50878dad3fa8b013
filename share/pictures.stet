// The two copies that are kept of a painting's picture, and the most bytes that each may have.

pub type Kind = thumbnail | photo

pub const max_photo = 8_000_000

// At 1.6 Mbit/s, a ballot's 36 pictures then take 11 s, and their round trips 6 s more.
pub const max_thumbnail = 60_000

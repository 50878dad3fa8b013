// In bytes. At 1.6 Mbit/s, a ballot's 36 pictures then take 11 s, and their round trips 6 s more.
pub const max_thumbnail = 60_000

// Two painters stand aside from a pair, so fewer ballots than this may leave it with only one or
// two judges. Its outcome then shows how they voted.
pub const ballots_for_privacy = 5

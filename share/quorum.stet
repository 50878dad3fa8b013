// Two painters stand aside from a pair, so fewer ballots than this may leave it with under three
// judges. Its outcome would then be left to the order of entry, or show how they voted.
pub const quorum = 5

// How many more members have to vote before the close. One painting has no rival to be judged by.
pub fn ballots_needed(ballots: Size, paintings_in_the_running: Size) -> Int {
  if paintings_in_the_running <= 1 { 0 } else { max(quorum - ballots, 0) }
}

pub fn shortfall_text(needed: Int) -> Text {
  "It takes {quorum} ballots to close the vote, so {needed.with_noun("more is", "more are")} needed."
}

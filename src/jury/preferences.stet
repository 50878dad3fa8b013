// The jury's head-to-head preferences. In this folder, a painting is its position in the order of
// entry, and a ballot is a list of those, best first.

// `wins` ballots put the winner above the loser, and `losses` put it below.
pub data Preference { winner: Size, loser: Size, wins: Size, losses: Size }

// A ballot says nothing about a pair unless it ranks both. That's how its painter stands aside.
pub fn prefers(ballot: [Size], better: Size, worse: Size) -> Bool {
  claim if result { ballot.has(better) and ballot.has(worse) and better != worse }

  ballot.find(better) is some(high) and ballot.find(worse) is some(low) and high < low
}

pub fn support(ballots: [List<Size>], better: Size, worse: Size) -> Size {
  ballots.count(ballot => prefers(ballot, better, worse))
}

// Each pair that has a majority, strongest first.
pub fn strongest_first(count: Size, ballots: [List<Size>]) -> List<Preference> {
  var found = List<Preference>()
  for winner in 0..count {
    for loser in 0..count {
      (wins, losses) = (support(ballots, winner, loser), support(ballots, loser, winner))
      if wins > losses { found.push(Preference { winner, loser, wins, losses }) }
    }
  }

  found.sort_with((a, b) => goes_before(a, b))
  found
}

// Strength is the winner's share of the ballots that ranked both. A margin would make a 4–0 weaker
// than a 5–0, and so count a painter's standing aside against their painting. The shares are
// compared by cross-multiplying, which is exact.
fn goes_before(a: Preference, b: Preference) -> Bool {
  (a_strength, b_strength) = (i128(a.wins) * b.losses, i128(b.wins) * a.losses)
  if a_strength != b_strength { return a_strength > b_strength }
  if a.winner != b.winner { a.winner < b.winner } else { a.loser > b.loser }
}

// A ballot that leaves a painting out changes none of that painting's scores.
pub proof fn standing_aside_changes_no_score(
  others: [List<Size>],
  ballot: List<Size>,
  all: [List<Size>],
  own: Size,
  rival: Size,
) {
  require identical(all, others + [ballot]) and not ballot.has(own)
  claim support(all, own, rival) == support(others, own, rival)
  claim support(all, rival, own) == support(others, rival, own)
}

pub proof fn casting_order_changes_no_score(
  ballots: [List<Size>],
  shuffled: [List<Size>],
  a: Size,
  b: Size,
) {
  require is_permutation(ballots, shuffled)
  claim support(ballots, a, b) == support(shuffled, a, b)
}

// The jury's head-to-head preferences. In this folder, a painting is its position in the order of
// entry, and a ballot is a list of those, best first.

// `wins` ballots put the winner above the loser, and `losses` put it below.
pub data Preference { winner: Size, loser: Size, wins: Size, losses: Size }

// `result[a][b]` is the number of ballots that put a above b.
fn tally(count: Size, ballots: [List<Size>]) -> List<List<Size>> {
  claim result.size == count and every row in result { row.size == count }
  claim every a in 0..count {
    every b in 0..count { result[a][b] == votes_for(ballots, Size(a), Size(b)) }
  }

  claim never panics

  // Searching each ballot again for every pair would make a large vote too slow to close.
  places: List<List<Size?>> =
    ballots.map(ballot => List.filled_by(count, painting => ballot.find(painting)))
  List.filled_by(count, a => List.filled_by(count, b => places.count(it => prefers(it[a], it[b]))))
}

// A ballot says nothing about a pair unless it gives both a place. That's how its painter stands
// aside.
fn prefers(place: Size?, rival_place: Size?) -> Bool {
  place is some(high) and rival_place is some(low) and high < low
}

// Each pair that has a majority, strongest first.
pub fn strongest_first(count: Size, ballots: [List<Size>]) -> List<Preference> {
  claim are_the_majorities(result, count, ballots)
  claim is_strongest_first(result)

  votes = tally(count, ballots)
  var found = List<Preference>()
  for winner in 0..count {
    invariant every it in found { is_majority(it, count, ballots) and it.winner < winner }
    invariant every a in 0..winner {
      every b in 0..count { lists_if_majority(found, ballots, a, b) }
    }

    invariant found.all_distinct(it => (it.winner, it.loser))

    for loser in 0..count {
      invariant every it in found {
        is_majority(it, count, ballots)
          and (it.winner < winner or (it.winner == winner and it.loser < loser))
      }

      invariant every a in 0..winner {
        every b in 0..count { lists_if_majority(found, ballots, a, b) }
      }

      invariant every b in 0..loser { lists_if_majority(found, ballots, winner, b) }

      (wins, losses) = (votes[winner][loser], votes[loser][winner])
      if wins > losses { found.push(Preference { winner, loser, wins, losses }) }
    }
  }

  found.sort_with((a, b) => goes_before(a, b))
  found
}

// Strength is the winner's share of the ballots that ranked both. A margin would make a 4–0 weaker
// than a 5–0, and so count a painter's standing aside against their painting. The shares are
// compared by cross-multiplying, which is exact.
fn goes_before(a: Preference, b: Preference) -> Bool {
  claim result == outranks(a, b)

  (a_strength, b_strength) = (i128(a.wins) * b.losses, i128(b.wins) * a.losses)
  if a_strength != b_strength { return a_strength > b_strength }
  if a.winner != b.winner { a.winner < b.winner } else { a.loser > b.loser }
}

// ## What the claims mean
// These share no code with the functions above, so that one slip can't change both.

// The ballot has both paintings, and `better` comes first.
pub spec fn names_first<T: Equal>(ballot: [T], better: T, worse: T) -> Bool {
  ballot.has(worse) and any at in 0..ballot.size {
    ballot[at] == better and every earlier in 0..=at { ballot[earlier] != worse }
  }
}

pub proof fn naming_one_more<T: Equal>(ballot: [T], last: T) {
  claim every better: T {
    every worse: T {
      names_first(ballot + [last], better, worse)
        == (names_first(ballot, better, worse)
          or (last == worse and ballot.has(better) and not ballot.has(worse)))
    }
  }
}

pub spec fn votes_for<T: Equal>(ballots: [List<T>], better: T, worse: T) -> Int {
  ballots.count(ballot => names_first(ballot, better, worse))
}

pub spec fn beats<T: Equal>(ballots: [List<T>], winner: T, loser: T) -> Bool {
  votes_for(ballots, winner, loser) > votes_for(ballots, loser, winner)
}

pub spec fn is_majority(it: Preference, count: Int, ballots: [List<Size>]) -> Bool {
  it.winner < count
    and it.loser < count
    and it.wins > it.losses
    and it.wins == votes_for(ballots, it.winner, it.loser)
    and it.losses == votes_for(ballots, it.loser, it.winner)
}

spec fn lists_if_majority(found: [Preference], ballots: [List<Size>], a: Size, b: Size) -> Bool {
  if beats(ballots, a, b) {
    any it in found { it.winner == a and it.loser == b }
  }
}

// `found` has every pair that has a majority, with its true score, and nothing else.
pub spec fn are_the_majorities(found: [Preference], count: Size, ballots: [List<Size>]) -> Bool {
  (every it in found { is_majority(it, count, ballots) }) and every a in 0..count {
    every b in 0..count { lists_if_majority(found, ballots, a, b) }
  }
}

// Whether `a`'s winner has a larger share of the ballots that ranked its pair than `b`'s has.
pub spec fn is_stronger(a: Preference, b: Preference) -> Bool {
  a.wins * (b.wins + b.losses) > b.wins * (a.wins + a.losses)
}

pub spec fn outranks(a: Preference, b: Preference) -> Bool {
  wins_a_tie = a.winner < b.winner or (a.winner == b.winner and a.loser > b.loser)
  is_stronger(a, b) or (not is_stronger(b, a) and wins_a_tie)
}

pub spec fn is_strongest_first(found: [Preference]) -> Bool {
  every j in 0..found.size {
    every i in 0..j { outranks(found[i], found[j]) }
  }
}

// ## Comparing two sets of ballots

// A ballot that leaves a painting out changes none of that painting's scores.
pub proof fn standing_aside_changes_no_score(
  others: [List<Size>],
  ballot: List<Size>,
  all: [List<Size>],
  own: Size,
  rival: Size,
) {
  require identical(all, others + [ballot]) and not ballot.has(own)
  claim votes_for(all, own, rival) == votes_for(others, own, rival)
  claim votes_for(all, rival, own) == votes_for(others, rival, own)
}

// The claims of `strongest_first` allow only one answer, and it depends on nothing but the scores.
pub proof fn same_scores_give_same_preferences(
  count: Size,
  these: [List<Size>],
  those: [List<Size>],
) {
  require every a in 0..count {
    every b in 0..count { votes_for(these, a, b) == votes_for(those, a, b) }
  }

  claim strongest_first(count, these) == strongest_first(count, those)

  same_members_sorted(
    strongest_first(count, these),
    strongest_first(count, those),
    (a, b) => outranks(a, b),
  )
}

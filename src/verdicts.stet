// Counts saved ballots, which name paintings by id. The jury names them by their place of entry.
import ./jury/preferences { are_the_majorities, beats, names_first, votes_for }
import ./jury/ranked_pairs { Count, is_above }
import ./state { SkippedPair, Verdict }

// `ids` are those of the paintings to count, in the order of entry. A ranking may also have some
// that were withdrawn after it was cast.
pub fn of(ids: [Text], rankings: [List<Text>]) -> Verdict {
  proved require ids.all_distinct(id => id)
  spec counted = ranked_pairs.count(ids.size, by_place(ids, rankings))
  claim is_permutation(result.order, ids)
  claim result.order == counted.order.map(painting => ids[painting])
  claim result.locked_count == counted.locked.size
  claim is_the_count(result, ids, rankings)

  // The order follows every majority, apart from those that members are told were skipped.
  claim every winner_id in ids {
    every loser_id in ids {
      if beats(rankings, winner_id, loser_id) {
        is_above(result.order, winner_id, loser_id)
          or result.skipped.has(SkippedPair { winner_id, loser_id })
      }
    }
  }

  claim every it in result.skipped {
    beats(rankings, it.winner_id, it.loser_id) and is_above(result.order, it.loser_id, it.winner_id)
  }

  count = ranked_pairs.count(ids.size, by_place(ids, rankings))
  order = count.order.map(painting => ids[painting])
  skipped =
    count.skipped.map(it => SkippedPair { winner_id: ids[it.winner], loser_id: ids[it.loser] })
  proof same_members_permute(order, ids)
  prove every it in count.skipped {
    skipped.has(SkippedPair { winner_id: ids[it.winner], loser_id: ids[it.loser] })
  }

  prove every a in 0..ids.size {
    every b in 0..ids.size {
      if beats(rankings, ids[a], ids[b]) {
        any it in count.locked + count.skipped { it.winner == a and it.loser == b }
      }
    }
  }

  Verdict { order, locked_count: count.locked.size, skipped }
}

// The verdict is what ranked pairs makes of these rankings. `State.rules` can't ask that by calling
// `of`, since a proof there needs all that it calls to return.
pub spec fn is_the_count(verdict: Verdict, ids: [Text], rankings: [List<Text>]) -> Bool {
  opaque

  any count: Count {
    any ballots: List<List<Size>> {
      is_ranked_pairs(count, ballots, ids, rankings) and reports(verdict, count, ids)
    }
  }
}

// `ballots` give the same scores as `rankings`, but name each painting by its place in `ids`.
spec fn is_ranked_pairs(
  count: Count,
  ballots: [List<Size>],
  ids: [Text],
  rankings: [List<Text>],
) -> Bool {
  ids.size <= Size.max_items()
    and (every a in 0..ids.size {
      every b in 0..ids.size {
        votes_for(ballots, Size(a), Size(b)) == votes_for(rankings, ids[a], ids[b])
      }
    })
    and are_the_majorities(count.locked + count.skipped, ids.size, ballots)
    and (count.locked + count.skipped).all_distinct(it => it)
    and count.has_each_once(ids.size)
    and count.follows_its_locks()
    and count.skips_only_circles()
    and count.leaves_ties_to_entry()
}

spec fn reports(verdict: Verdict, count: Count, ids: [Text]) -> Bool {
  verdict.locked_count == count.locked.size
    and verdict.order.size == count.order.size
    and verdict.skipped.size == count.skipped.size
    and (every at, place in count.order { ids.get(place) == verdict.order[at] })
    and every at, it in count.skipped {
      ids.get(it.winner) == verdict.skipped[at].winner_id
        and ids.get(it.loser) == verdict.skipped[at].loser_id
    }
}

// Renaming the paintings, and dropping those that were withdrawn, changes no score.
fn by_place(ids: [Text], rankings: [List<Text>]) -> List<List<Size>> {
  proved require ids.all_distinct(id => id)
  claim every a in 0..ids.size {
    every b in 0..ids.size {
      votes_for(result, Size(a), Size(b)) == votes_for(rankings, ids[a], ids[b])
    }
  }

  rankings.map(ranking => places_of(ids, ranking))
}

fn places_of(ids: [Text], ranking: [Text]) -> List<Size> {
  proved require ids.all_distinct(id => id)
  claim every a in 0..ids.size {
    every b in 0..ids.size {
      names_first(result, Size(a), Size(b)) == names_first(ranking, ids[a], ids[b])
    }
  }

  var places = List<Size>()
  for at, id in ranking {
    invariant every a in 0..ids.size { places.has(a) == ranking[..at].has(ids[a]) }
    invariant every a in 0..ids.size {
      every b in 0..ids.size {
        names_first(places, Size(a), Size(b)) == names_first(ranking[..at], ids[a], ids[b])
      }
    }

    if ids.find(id) is some(place) {
      proof preferences.naming_one_more(places, Size(place))
      places.push(place)
    }
  }

  places
}

pub proof fn the_same_ballots_give_the_same_verdict(
  ids: [Text],
  rankings: [List<Text>],
  shuffled: [List<Text>],
) {
  require ids.all_distinct(id => id) and is_permutation(rankings, shuffled)
  claim of(ids, rankings) == of(ids, shuffled)

  preferences.same_scores_give_same_preferences(
    ids.size,
    by_place(ids, rankings),
    by_place(ids, shuffled),
  )
}

proof fn same_members_permute(a: [Text], b: [Text]) {
  require a.all_distinct(id => id) and every id in a { b.has(id) }
  require b.all_distinct(id => id) and every id in b { a.has(id) }
  claim is_permutation(a, b)
}

// Closing the vote, which counts the ballots once and for all.
import calls { Seen }
import server/backend { Staff, User }
import ../share/measures { Wall }
import ./access
import ./jury/ranked_pairs
import ./state { SkippedPair, State, Verdict }

// This fixes the wall's measurements too, so they have to be the ones that the secretary saw.
export mutation close(
  secretary: Staff,
  edit db: State,
  exhibition_id: Text,
  seen_wall: Seen<Wall>,
) {
  var exhibition = access.exhibition_at(db, exhibition_id, :voting)
  seen_wall.check_unchanged(exhibition.plan.wall)
  ids = access.paintings_in_the_running(db, exhibition_id)
  rankings = access.rankings_to_count(db, secretary, exhibition_id)
  if rankings.is_empty() and ids.size > 1 {
    fail calls.invalid("Nobody has voted yet, so there's nothing to count.")
  }

  exhibition.stage = :closed
  db.exhibitions.put(exhibition_id, exhibition)
  db.verdicts.insert(exhibition_id, verdict_of(ids, rankings))
}

pub data Workings { locked_count: Int, skipped: List<SkippedPair> }

export query workings(_user: User, db: State, exhibition_id: Text) -> Workings {
  verdict =
    access.verdict(db, exhibition_id) else fail calls.not_found("That vote hasn't been counted.")
  Workings { locked_count: verdict.locked_count, skipped: verdict.skipped }
}

// `ids` are those of the paintings to count, in the order of entry. A ranking may also have some
// that were withdrawn after it was cast.
fn verdict_of(ids: [Text], rankings: [List<Text>]) -> Verdict {
  proved require ids.all_distinct(id => id)
  claim is_permutation(result.order, ids)

  ballots = rankings.map(ranking => ranking.filter_map(id => ids.find(id).map(at => Size(at))))
  count = ranked_pairs.count(ids.size, ballots)
  order = count.order.map(painting => ids[painting])
  prove every painting in 0..ids.size { order.has(ids[painting]) }
  proof same_members_permute(order, ids)
  Verdict {
    order,
    locked_count: count.locked.size,
    skipped: count.skipped.map(it => SkippedPair {
      winner_id: ids[it.winner],
      loser_id: ids[it.loser],
    }),
  }
}

proof fn same_members_permute(a: [Text], b: [Text]) {
  require a.all_distinct(id => id) and every id in a { b.has(id) }
  require b.all_distinct(id => id) and every id in b { a.has(id) }
  claim is_permutation(a, b)

  prove every id in a + b { a.count_of(id) == b.count_of(id) } by {
    counts_once(a, id)
    counts_once(b, id)
  }
}

proof fn counts_once(ids: [Text], id: Text) {
  require ids.all_distinct(it => it)
  claim ids.count_of(id) == if ids.has(id) { 1 } else { 0 }
}

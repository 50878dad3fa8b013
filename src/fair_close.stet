// What has to be true of any change that closes a vote. `State.rules` proves it of every mutation,
// so it covers one that's added later. Nothing calls this code.
import ./access
import ./state { State }
import ./validity { is_running, is_valid, saved_ranking }
import ./verdicts

spec fn closes(before: State, after: State, exhibition_id: Text) -> Bool {
  before.exhibitions.row(exhibition_id)?.stage != :closed
    and after.exhibitions.row(exhibition_id)?.stage == :closed
}

// ## The jury's order is the count of the saved ballots

pub spec fn every_verdict_is_the_count(before: State, after: State) -> Bool {
  every id: Text {
    if closes(before, after, id) { has_the_count_as_its_verdict(after, id) }
  }
}

spec fn has_the_count_as_its_verdict(db: State, exhibition_id: Text) -> Bool {
  verdict = db.verdicts.row(exhibition_id) else return false
  running = access.paintings_in_the_running(db, exhibition_id)
  any rankings: List<List<Text>> {
    are_the_saved_ballots(rankings, db, exhibition_id)
      and verdicts.is_the_count(verdict, running, rankings)
  }
}

spec fn are_the_saved_ballots(rankings: [List<Text>], db: State, exhibition_id: Text) -> Bool {
  voters = access.voters(db, exhibition_id)
  rankings.size == voters.size
    and every at, it in rankings { saved_ranking(db, exhibition_id, voters[at]) == it }
}

// ## Every pair is judged

pub spec fn every_pair_was_judged(before: State, after: State) -> Bool {
  every id: Text {
    if closes(before, after, id) { has_three_judges_for_each_pair(after, id) }
  }
}

spec fn has_three_judges_for_each_pair(db: State, exhibition_id: Text) -> Bool {
  running = access.paintings_in_the_running(db, exhibition_id)
  every a in running {
    every b in running { a == b or judges(db, exhibition_id, a, b) >= 3 }
  }
}

// How many members have a saved ballot that ranks both paintings.
spec fn judges(db: State, exhibition_id: Text, a: Text, b: Text) -> Int {
  access.voters(db, exhibition_id).count(voter => ranks_both(db, exhibition_id, voter, a, b))
}

spec fn ranks_both(db: State, exhibition_id: Text, voter_id: Text, a: Text, b: Text) -> Bool {
  saved_ranking(db, exhibition_id, voter_id) is some(ranking) and ranking.has(a) and ranking.has(b)
}

pub proof fn five_ballots_are_enough(db: State) {
  claim every id: Text {
    if is_valid(db) and access.voters(db, id).size >= 5 { has_three_judges_for_each_pair(db, id) }
  }

  prove every id: Text {
    every a: Text {
      every b: Text {
        if is_valid(db) and is_running(db, a, id) and is_running(db, b, id) {
          judges(db, id, a, b) >= access.voters(db, id).size - 2
        }
      }
    }
  } by {
    only_its_painters_skip_a_pair(db, id, a, b)
  }
}

// A whole ballot has every painting but its member's own, so at most two leave out a given pair.
proof fn only_its_painters_skip_a_pair(db: State, exhibition_id: Text, a: Text, b: Text) {
  spec voters = access.voters(db, exhibition_id)
  claim if is_valid(db) and is_running(db, a, exhibition_id) and is_running(db, b, exhibition_id) {
    judges(db, exhibition_id, a, b) >= voters.size - 2
  }

  if not (is_valid(db) and is_running(db, a, exhibition_id) and is_running(db, b, exhibition_id)) {
    return
  }

  painter = db.paintings.row(a)?.painter_id else return
  rival = db.paintings.row(b)?.painter_id else return
  count_same(
    voters,
    voter => ranks_both(db, exhibition_id, voter, a, b),
    voter => voter != painter and voter != rival,
  )
  prove voters.count(voter => voter != painter and voter != rival) >= voters.size - 2
}

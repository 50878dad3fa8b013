// What has to be true of any change that closes a vote. `State.rules` proves it of every mutation,
// so it covers one that's added later. Nothing calls this code.
import ./access
import ./state { State }
import ./validity { saved_ranking }

spec fn closes(before: State, after: State, exhibition_id: Text) -> Bool {
  before.exhibitions.row(exhibition_id)?.stage != :closed
    and after.exhibitions.row(exhibition_id)?.stage == :closed
}

// ## Every pair is judged

pub spec fn every_pair_was_judged(before: State, after: State) -> Bool {
  every id: Text {
    if closes(before, after, id) { has_three_judges_for_each_pair(after, id) }
  }
}

spec fn has_three_judges_for_each_pair(db: State, exhibition_id: Text) -> Bool {
  running = access.paintings_in_the_running(db, exhibition_id)
  every a in running {
    every b in running { a == b or judges(db, exhibition_id, a, b) >= 3 }
  }
}

// How many members have a saved ballot that ranks both paintings.
spec fn judges(db: State, exhibition_id: Text, a: Text, b: Text) -> Int {
  access.voters(db, exhibition_id).count(voter => {
    saved_ranking(db, exhibition_id, voter) is some(ranking) and ranking.has(a) and ranking.has(b)
  })
}

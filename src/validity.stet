// What's always true of the saved data as a whole. The checks in rules.stet look only at what has
// changed, so `State.rules` also proves that every mutation keeps this true. It shares no code
// with those checks or with the mutations.
import server/private_rows { Private }
import ./state { Ballot, State }

pub spec fn is_valid(db: State) -> Bool {
  (every id: Text { has_its_verdict(db, id) }) and every key: (Text, Text) {
    if db.ballots.row(key) is some(sealed) { is_complete(db, key.0, key.1, sealed) }
  }
}

pub proof fn a_new_server_is_valid() { claim is_valid(State {}) }

// An exhibition has a verdict just when it's closed. The order has only its own paintings, each
// once, and leaves out none that's still in the running.
pub spec fn has_its_verdict(db: State, exhibition_id: Text) -> Bool {
  is_closed = db.exhibitions.row(exhibition_id)?.stage == :closed
  verdict = db.verdicts.row(exhibition_id) else return not is_closed
  is_closed
    and verdict.order.all_distinct(id => id)
    and (every id in verdict.order { db.paintings.row(id)?.exhibition_id == exhibition_id })
    and every id: Text {
      if is_running(db, id, exhibition_id) { verdict.order.has(id) }
    }
}

// A ballot is its member's, and was cast after the vote opened. It has only the others' paintings
// in this exhibition, each once, and leaves out none that's still in the running.
spec fn is_complete(
  db: State,
  exhibition_id: Text,
  voter_id: Text,
  sealed: Private<Ballot>,
) -> Bool {
  ballot = sealed.read(private_rows.read_as(voter_id)) else return false
  show = db.exhibitions.row(exhibition_id) else return false
  show.stage != :entering
    and ballot.ranking.all_distinct(id => id)
    and (every id in ballot.ranking {
      db.paintings.row(id) is some(it)
        and it.exhibition_id == exhibition_id
        and it.painter_id != voter_id
    })
    and every id: Text {
      if is_running(db, id, exhibition_id) and db.paintings.row(id)?.painter_id != voter_id {
        ballot.ranking.has(id)
      }
    }
}

pub spec fn is_running(db: State, painting_id: Text, exhibition_id: Text) -> Bool {
  db.paintings.row(painting_id) is some(it)
    and it.exhibition_id == exhibition_id
    and it.withdrawal is none
}

pub spec fn saved_ranking(db: State, exhibition_id: Text, voter_id: Text) -> List<Text>? {
  sealed = try db.ballots.row((exhibition_id, voter_id))
  sealed.read(private_rows.read_as(voter_id))?.ranking
}

// What's always true of the saved data as a whole. The checks in rules.stet look only at what has
// changed, so `State.rules` also proves that every mutation keeps this true. It shares no code
// with those checks or with the mutations.
import ./state { State }

pub spec fn is_valid(db: State) -> Bool {
  every id: Text { has_its_verdict(db, id) }
}

pub proof fn a_new_server_is_valid() { claim is_valid(State {}) }

// An exhibition has a verdict just when it's closed. The order has only its own paintings, each
// once, and leaves out none that's still in the running.
pub spec fn has_its_verdict(db: State, exhibition_id: Text) -> Bool {
  is_closed = db.exhibitions.row(exhibition_id)?.stage == :closed
  verdict = db.verdicts.row(exhibition_id) else return not is_closed
  is_closed
    and verdict.order.all_distinct(id => id)
    and (every id in verdict.order { db.paintings.row(id)?.exhibition_id == exhibition_id })
    and every id: Text {
      if is_running(db, id, exhibition_id) { verdict.order.has(id) }
    }
}

pub spec fn is_running(db: State, painting_id: Text, exhibition_id: Text) -> Bool {
  db.paintings.row(painting_id) is some(it)
    and it.exhibition_id == exhibition_id
    and it.withdrawal is none
}

// Listing exhibitions, and the secretary's plan for each.
import calls
import time
import tzdata
import server/backend { Now, Staff, Tx, User }
import ./access
import ./paintings { Entry }
import ./selection { Selection }
import ./state { Exhibition, State }

pub type Plan = state.Plan
pub type Stage = state.Stage

// An exhibition as one member sees it.
pub data Overview {
  key id: Text,
  plan: Plan,
  stage: Stage,
  entries: List<Entry>,
  ballot_count: Int,
  has_voted: Bool,
  selection: Selection?,
}

fn overview(db: State, user: User, id: Str, saved: Exhibition) -> Overview {
  voters = access.voters(db, id)
  Overview {
    id,
    plan: saved.plan,
    stage: saved.stage,
    entries: paintings.entries(db, user, id),
    ballot_count: voters.size,
    has_voted: voters.has(user.id),
    selection: selection.of(db, id, saved.plan.wall),
  }
}

export query list(user: User, db: State) -> List<Overview> {
  access.exhibitions(db).map(((id, saved)) => overview(db, user, id, saved))
}

export query one(user: User, db: State, id: Text) -> Overview {
  overview(db, user, id, access.exhibition(db, id))
}

export mutation create(
  _secretary: Staff,
  edit db: State,
  edit tx: Tx,
  now: Now,
  plan: Plan,
) -> Text {
  check_opening_day(plan.opening_day, now)
  id = tx.new_id()
  db.exhibitions.insert(id, Exhibition { plan })
  id
}

fn check_opening_day(opening_day: time.Date?, now: Moment) {
  haiti = tzdata.load("America/Port-au-Prince") else panic("tzdata has Haiti's zone")
  if opening_day is some(day) and day < haiti.to_local(now).date {
    fail calls.invalid("That day has already passed.", field: "opening_day")
  }
}

// Listing exhibitions, and the secretary's plan for each.
import calls
import time
import tzdata
import server/backend { Now, Staff, Tx, User }
import ./access
import ./state { Exhibition, State }

pub type Plan = state.Plan
pub type Stage = state.Stage

pub data Summary { key id: Text, plan: Plan, stage: Stage }

export query list(_user: User, db: State) -> List<Summary> {
  access.exhibitions(db).map(((id, saved)) => Summary { id, plan: saved.plan, stage: saved.stage })
}

export mutation create(
  _secretary: Staff,
  edit db: State,
  edit tx: Tx,
  now: Now,
  plan: Plan,
) -> Text {
  check_opening_day(plan.opening_day, now)
  id = tx.new_id()
  db.exhibitions.insert(id, Exhibition { plan })
  id
}

fn check_opening_day(opening_day: time.Date?, now: Moment) {
  haiti = tzdata.load("America/Port-au-Prince") else panic("tzdata has Haiti's zone")
  if opening_day is some(day) and day < haiti.to_local(now).date {
    fail calls.invalid("That day has already passed.", field: "opening_day")
  }
}

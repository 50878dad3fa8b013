// Listing exhibitions, and the secretary's plan for each.
import calls { Edit, Seen }
import time
import tzdata
import server/backend { Now, Staff, Tx, User }
import ../share/measures { Wall }
import ./access
import ./paintings { Entry }
import ./rules
import ./selection { Selection }
import ./state { Exhibition, State }

pub type Plan = state.Plan
pub type Stage = state.Stage

// An exhibition as one member sees it.
pub data Overview {
  key id: Text,
  plan: Plan,
  stage: Stage,
  entries: List<Entry>,
  ballot_count: Int,
  has_voted: Bool,
  selection: Selection?,
}

fn overview(db: State, user: User, id: Str, saved: Exhibition) -> Overview {
  voters = access.voters(db, id)
  Overview {
    id,
    plan: saved.plan,
    stage: saved.stage,
    entries: paintings.entries(db, user, id),
    ballot_count: voters.size,
    has_voted: voters.has(user.id),
    selection: selection.of(db, id),
  }
}

export query list(user: User, db: State) -> List<Overview> {
  spec shows = access.exhibitions(db)
  claim if succeeds {
    result.size == shows.size
      and every at, it in result { identical(it, one(user, db, shows[at].0)) }
  }

  access.exhibitions(db).map(((id, saved)) => overview(db, user, id, saved))
}

export query one(user: User, db: State, id: Text) -> Overview {
  claim if succeeds {
    db.exhibitions.row(id) == Exhibition { plan: result.plan, stage: result.stage }
      and result.selection == selection.of(db, id)
      and paintings.gives_every_notice(result.entries, db, id)
      and every entry in result.entries { db.paintings.row(entry.id)?.details == entry.details }
  }

  overview(db, user, id, access.exhibition(db, id))
}

export mutation create(
  _secretary: Staff,
  edit db: State,
  edit tx: Tx,
  now: Now,
  plan: Plan,
) -> Text {
  check_opening_day(plan.opening_day, now)
  check_wall_names(plan.layout.walls)
  id = tx.new_id()
  db.exhibitions.insert(id, Exhibition { plan })
  id
}

export mutation change(
  _secretary: Staff,
  edit db: State,
  now: Now,
  id: Text,
  plan: Edit<Plan>,
) -> Plan {
  saved = access.exhibition(db, id)
  edited = plan.over(saved.plan)
  if saved.stage is :closed and edited.layout != saved.plan.layout {
    fail calls.invalid("The vote is closed, so the walls and the gap can't change.")
  }

  if edited.opening_day != saved.plan.opening_day { check_opening_day(edited.opening_day, now) }
  check_wall_names(edited.layout.walls)
  check_suits_entries(db, id, edited)
  db.exhibitions.put(id, Exhibition { ..saved, plan: edited })
  edited
}

export mutation delete(_secretary: Staff, edit db: State, id: Text, seen: Seen<Plan>) {
  seen.check_unchanged(access.exhibition_at(db, id, :entering).plan)
  if not access.paintings(db, id).is_empty() {
    fail calls.invalid("Someone has entered a painting, so this exhibition can't be deleted.")
  }

  db.exhibitions.remove(id)
}

fn check_suits_entries(db: State, id: Str, plan: Plan) {
  for (_, painting) in access.paintings(db, id) {
    if painting.withdrawal is none and not plan.layout.is_wide_enough_for(painting.details.width) {
      fail calls.invalid(
        "“{painting.details.title}” is entered, and would be wider than every wall."
      )
    }

    if db.entry_count(id, painting.painter_id) > plan.entry_limit {
      fail calls.invalid("Someone has already entered more than that.", field: "entry_limit")
    }
  }
}

fn check_wall_names(walls: [Wall]) {
  if rules.repeated_name(walls) is some(at) {
    fail calls.invalid("Another wall has that name.", field: "layout.walls[{at}].name")
  }
}

fn check_opening_day(opening_day: time.Date?, now: Moment) {
  haiti = tzdata.load("America/Port-au-Prince") else panic("tzdata has Haiti's zone")
  if opening_day is some(day) and day < haiti.to_local(now).date {
    fail calls.invalid("That day has already passed.", field: "opening_day")
  }
}

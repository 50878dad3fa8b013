// These tests break each rule on purpose. The mutations never do, so nothing else would notice if a
// rule were weakened or removed.
import ../share/measures { Wall }
import ./state { Exhibition, Plan }

// One exhibition, "show", at the given stage.
fn sample(stage: Stage) -> State {
  var db = State {}
  plan = Plan { title: "Spring", wall: Wall { width: 300 }, entry_limit: 2 }
  db.exhibitions.insert("show", Exhibition { plan, stage })
  db
}

// Whether the rules let this person make this edit to the sample. Only "secretary" has that role.
fn is_allowed(user_id: Str, stage: Stage, make_edit: fn(edit State)) -> Bool {
  role = if user_id == "secretary" { Role.secretary } else { Role.member }
  before = sample(stage)
  var after = copy before, tx = saved_state.fake_tx(user_id, Moment.epoch(), role.rank())
  make_edit(edit after)
  saved_state.run_rules(before, after, edit tx)
  tx.broken_rule is none
}

fn edit_show(edit db: State, change: fn(edit Exhibition)) {
  expect db.exhibitions.update("show", change)
}

test "only a secretary can set someone else's name" {
  for who in ["ann", "bo", "secretary"] {
    expect is_allowed(who, :entering, db => db.names.put("ann", "Ann")) == (who != "bo")
  }
}

test "only a secretary can change an exhibition" {
  who = each("ann", "secretary")
  expect is_allowed(who, :entering, db => edit_show(edit db, show => { show.plan.title = "Mine" }))
    == (who == "secretary")
}

test "an exhibition never skips a stage or goes back" {
  (from, to) = (each(Stage.all), each(Stage.all))
  expect is_allowed("secretary", from, db => edit_show(edit db, show => { show.stage = to }))
    == (Int(to) - Int(from) is 0 | 1)
}

test "the wall doesn't change once the vote is closed" {
  (stage, wall) = (each(Stage.all), each(Wall { width: 400 }, Wall { width: 300, gap: 0 }))
  expect is_allowed("secretary", stage, db => edit_show(edit db, show => { show.plan.wall = wall }))
    == (stage != :closed)
}

// These tests break each rule on purpose. The mutations never do, so nothing else would notice if a
// rule were weakened or removed.
import server/saved_state
import ../share/measures { one_wall }
import ./roles { Role }
import ./state { Details, Exhibition, Intervention, Swap, Verdict, Withdrawal }

// One exhibition, "show", at the given stage, in which Ann has entered "sea" and Bo "hills".
fn sample(stage: Stage) -> State {
  var db = State {}
  plan = Plan { title: "Spring", layout: one_wall(300), entry_limit: 2 }
  db.exhibitions.insert("show", Exhibition { plan, stage })
  db.paintings.insert("sea", painting_by("ann"))
  db.paintings.insert("hills", painting_by("bo"))
  db
}

// The sample during its vote, with a painting that Bo has withdrawn and one from another
// exhibition.
fn sample_with_strays() -> State {
  var db = sample(:voting)
  withdrawal = Withdrawal { id: "1", at: Moment.epoch() }
  db.paintings.insert("withdrawn", Painting { ..painting_by("bo"), withdrawal })
  db.paintings.insert("elsewhere", Painting { ..painting_by("bo"), exhibition_id: "other" })
  db
}

fn painting_by(painter_id: Str, width: Int = 100) -> Painting {
  Painting { exhibition_id: "show", painter_id, details: Details { title: "Untitled", width } }
}

// Whether the rules let this person make this edit to the sample. Only "secretary" has that role.
fn is_allowed(user_id: Str, stage: Stage, make_edit: fn(edit State)) -> Bool {
  is_allowed_from(sample(stage), user_id, make_edit)
}

fn is_allowed_from(before: State, user_id: Str, make_edit: fn(edit State)) -> Bool {
  broken_rule(before, user_id, make_edit) is none
}

fn broken_rule(before: State, user_id: Str, make_edit: fn(edit State)) -> Text? {
  role = if user_id == "secretary" { Role.secretary } else { Role.member }
  var after = copy before, tx = saved_state.fake_tx(user_id, Moment.epoch(), role.rank())
  make_edit(edit after)
  saved_state.run_rules(before, after, edit tx)
  tx.broken_rule.map(name => "{name}")
}

fn edit_show(edit db: State, change: fn(edit Exhibition)) {
  expect db.exhibitions.update("show", change)
}

// Each judge ranks Sea above Hills.
fn with_judges(take db: State, judges: Int = 5) -> State {
  for number in 0..judges { put_ballot(edit db, "judge {number}", ["sea", "hills"]) }
  db
}

fn put_verdict(edit db: State, order: List<Text>) {
  db.verdicts.put("show", Verdict { order, locked_count: 1, skipped: [] })
}

test "only a secretary can set someone else's name" {
  for who in ["ann", "bo", "secretary"] {
    expect is_allowed(who, :entering, db => db.names.put("ann", "Ann")) == (who != "bo")
  }
}

test "only a secretary can change an exhibition" {
  who = each("ann", "secretary")
  expect is_allowed(who, :entering, db => edit_show(edit db, show => { show.plan.title = "Mine" }))
    == (who == "secretary")
}

test "an exhibition never skips a stage or goes back" {
  (from, to) = (each(Stage.all), each(Stage.all))
  broken = broken_rule(with_judges(sample(from)), "secretary", db => {
    edit_show(edit db, show => { show.stage = to })
    if to == :closed and from != :closed { put_verdict(edit db, ["sea", "hills"]) }
  })

  if Int(to) - Int(from) is 0 | 1 {
    expect broken is none
  } else {
    expect broken == "an exhibition never skips a stage or goes back"
  }
}

test "the walls don't change once the vote is closed" {
  (stage, layout) = (each(Stage.all), each(one_wall(400), one_wall(300, gap: 0)))
  expect is_allowed("secretary", stage, db => edit_show(edit db, show => {
    show.plan.layout = layout
  })) == (stage != :closed)
}

test "no two walls have the same name" {
  name = each("Door", "MAIN WALL")
  expect is_allowed("secretary", :entering, db => edit_show(edit db, show => {
    show.plan.layout.walls.push(Wall { id: 1, name, width: 50 })
  })) == (name == "Door")
}

test "a plan isn't changed or deleted so as to strand an entry" {
  var before = sample(each(Stage.entering, Stage.voting))
  before.paintings.insert("market", painting_by("ann", 60))
  (width, entry_limit) = (each(99, 100), each(1, 2))
  plan = Plan { title: "Spring", layout: one_wall(width), entry_limit }
  expect is_allowed_from(before, "secretary", db => edit_show(edit db, show => {
    show.plan = plan
  })) == (width == 100 and entry_limit == 2)

  expect not is_allowed_from(before, "secretary", db => db.exhibitions.remove("show"))
}

test "only its painter can enter or change a painting" {
  who = each("ann", "bo", "secretary")
  expect is_allowed(who, :entering, db => db.paintings.remove("sea")) == (who == "ann")
  expect is_allowed(who, :entering, db => db.paintings.put("sea", painting_by(who, 90)))
    == (who == "ann")
  expect is_allowed(who, :entering, db => db.paintings.put("new", painting_by("ann")))
    == (who == "ann")
}

fn withdrawn_by(secretary_id: Text?, width: Int = 100) -> Painting {
  intervention = secretary_id.map(id => Intervention { secretary_id: id, reason: "Sold" })
  withdrawal = Withdrawal { id: "1", at: Moment.epoch(), intervention }
  Painting { ..painting_by("ann", width), withdrawal }
}

test "a painting is withdrawn by its painter, or by a secretary in their own name" {
  who = each("ann", "bo", "secretary")
  named: Text? = each(none, some("ann"), some("bo"), some("secretary"))
  expect is_allowed(
    who,
    each(Stage.voting, Stage.closed),
    db => db.paintings.put("sea", withdrawn_by(named)),
  ) == ((who == "ann" and named is none) or (who == "secretary" and named == who))
}

test "a secretary can't withdraw a painting before the vote, or change it in doing so" {
  (stage, width) = (each(Stage.all), each(100, 90))
  withdrawn = withdrawn_by("secretary", width: width)
  expect is_allowed("secretary", stage, db => db.paintings.put("sea", withdrawn))
    == (stage != :entering and width == 100)
}

test "nobody changes who is said to have withdrawn a painting" {
  var before = sample(:closed)
  (was, now): (Text?, Text?) =
    each((none, some("secretary")), (some("secretary"), none), (some("other"), some("secretary")))
  before.paintings.put("sea", withdrawn_by(was))
  expect not is_allowed_from(
    before,
    each("ann", "secretary"),
    db => db.paintings.put("sea", withdrawn_by(now)),
  )
}

test "once the vote opens, an entry can only be withdrawn" {
  stage = each(Stage.voting, Stage.closed)
  for width in [100, 90] {
    withdrawal = Withdrawal { id: "1", at: Moment.epoch() }
    withdrawn = Painting { ..painting_by("ann", width), withdrawal }
    expect is_allowed("ann", stage, db => db.paintings.put("sea", withdrawn)) == (width == 100)
  }

  expect not is_allowed("ann", stage, db => db.paintings.remove("sea"))
  expect not is_allowed(
    "ann",
    stage,
    db => db.paintings.put(each("sea", "new"), painting_by("ann", 90)),
  )
}

test "a withdrawal can't be undone" {
  var before = sample(:closed)
  withdrawal = Withdrawal { id: "1", at: Moment.epoch() }
  before.paintings.put("sea", Painting { ..painting_by("ann"), withdrawal })
  expect not is_allowed_from(before, "ann", db => db.paintings.put("sea", painting_by("ann")))
}

test "nobody enters too many paintings, or one that's wider than every wall" {
  expect not is_allowed("ann", :entering, db => {
    for id in ["second", "third"] { db.paintings.put(id, painting_by("ann")) }
  })

  expect not is_allowed("ann", :entering, db => db.paintings.put("sea", painting_by("ann", 301)))
}

test "no painting is added to an exhibition that has 1,000, but one that has more keeps them" {
  size = each(999, 1_000, 1_001, 1_005)
  var before = sample(:entering)
  before.paintings.insert("elsewhere", Painting { ..painting_by("bo"), exhibition_id: "other" })
  for number in 2..size {
    before.paintings.insert("no. {number}", painting_by("painter {number}"))
  }

  expect is_allowed_from(before, "ann", db => db.paintings.put("new", painting_by("ann")))
    == (size < 1_000)
  expect is_allowed_from(before, "ann", db => db.paintings.put("sea", painting_by("ann", 90)))
  expect is_allowed_from(before, "ann", db => db.paintings.remove("sea"))
}

fn put_ballot(edit db: State, voter: Str, ranking: List<Text>) {
  db.ballots.put(("show", voter), Private(voter, Ballot { ranking, revision: 1 }))
}

test "only its member can cast a ballot, and only while the vote is open" {
  (who, stage) = (each("ann", "bo", "secretary"), each(Stage.all))
  expect is_allowed(who, stage, db => put_ballot(edit db, "ann", ["hills"]))
    == (who == "ann" and stage == :voting)
}

fn may_ann_cast(ranking: [Text]) -> Bool {
  var before = sample_with_strays()
  before.paintings.insert("boats", painting_by("cy"))
  is_allowed_from(before, "ann", db => put_ballot(edit db, "ann", ranking))
}

test "a ballot ranks each of the others' paintings once, and none of its member's own" {
  expect may_ann_cast(["hills", "boats"]) and may_ann_cast(["boats", "hills"])
  expect not may_ann_cast([]) and not may_ann_cast(["hills"]) and not may_ann_cast(["boats"])
  stray = each("sea", "hills", "unknown", "withdrawn", "elsewhere")
  expect not may_ann_cast(["hills", stray]) and not may_ann_cast(["hills", "boats", stray])
}

test "a ballot can't be removed, or kept under another member's name" {
  var before = sample(:voting)
  put_ballot(edit before, "ann", ["hills"])
  expect not is_allowed_from(
    before,
    each("ann", "secretary"),
    db => db.ballots.remove(("show", "ann")),
  )
  for (voter, owner, ranked) in [("bo", "ann", "hills"), ("ann", "bo", "sea")] {
    ballot = Private(owner, Ballot { ranking: [ranked], revision: 2 })
    expect not is_allowed_from(before, "ann", db => db.ballots.put(("show", voter), ballot))
  }
}

test "the jury's order is set at the close, and never changes" {
  stage = each(Stage.all)
  verdict = Verdict { order: ["sea", "hills"], locked_count: 1, skipped: [] }
  expect not is_allowed("secretary", stage, db => db.verdicts.put("show", verdict))
  may_close = is_allowed_from(with_judges(sample(stage)), "secretary", db => {
    db.verdicts.put("show", verdict)
    edit_show(edit db, show => { show.stage = :closed })
  })

  expect may_close == (stage == :voting)
}

fn may_close_with(order: List<Text>?) -> Bool {
  is_allowed_from(with_judges(sample_with_strays()), "secretary", db => {
    edit_show(edit db, show => { show.stage = :closed })
    if order is some(ids) { put_verdict(edit db, ids) }
  })
}

test "a vote closes with an order of just the paintings that are in the running" {
  expect may_close_with(["sea", "hills"]) and may_close_with(["hills", "sea"])
  expect not may_close_with(none) and not may_close_with([]) and not may_close_with(["sea"])
  stray = each("sea", "withdrawn", "elsewhere", "unknown")
  expect not may_close_with(["sea", stray]) and not may_close_with(["sea", "hills", stray])
}

test "a vote closes with five ballots, unless there's nothing to compare" {
  (judges, running) = (each(0..=6), each(0..=2))
  var before = with_judges(sample(:voting), judges: judges)
  before.ballots.put(("other", "di"), Private("di", Ballot { ranking: [], revision: 1 }))
  ids: List<Text> = ["sea", "hills"]
  withdrawal = Withdrawal { id: "1", at: Moment.epoch() }
  for id in ids[running..] {
    before.paintings.put(id, Painting { ..painting_by("ann"), withdrawal })
  }

  may_close = is_allowed_from(before, "secretary", db => {
    edit_show(edit db, show => { show.stage = :closed })
    put_verdict(edit db, ids[..running])
  })

  expect may_close == (judges >= 5 or running <= 1)
}

test "a saved verdict can't be replaced or removed" {
  var before = sample(:closed)
  put_verdict(edit before, ["sea", "hills"])
  expect not is_allowed_from(before, "secretary", db => put_verdict(edit db, ["hills", "sea"]))
  expect not is_allowed_from(before, "secretary", db => db.verdicts.remove("show"))
}

fn swap_by(secretary_id: Str) -> Swap {
  Swap { one_id: "sea", other_id: "hills", secretary_id, at: Moment.epoch() }
}

test "only a secretary swaps paintings, in their own name and after the close" {
  (who, named, stage) = (each("ann", "secretary"), each("ann", "secretary"), each(Stage.all))
  expect is_allowed(who, stage, db => db.swaps.put(("show", "1"), swap_by(named)))
    == (who == "secretary" and named == who and stage == :closed)
}

test "a saved swap can't be changed or removed" {
  var before = sample(:closed)
  before.swaps.put(("show", "1"), swap_by("another secretary"))
  expect not is_allowed_from(before, "secretary", db => db.swaps.remove(("show", "1")))
  expect not is_allowed_from(before, "secretary", db => {
    db.swaps.put(("show", "1"), swap_by("secretary"))
  })
}

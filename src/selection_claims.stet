// What the walls that members see have to do with the saved paintings.
part of selection

// `ids` is the jury's order.
spec fn Selection.is_right_for(
  self,
  db: State,
  exhibition_id: Text,
  layout: Layout,
  ids: [Text],
) -> Bool {
  @placings.map(it => it.painting_id) == ids
    and @marks_the_withdrawn(db)
    and hanging.is_fair(layout, @works(db))
    and @follows_the_jury(db, exhibition_id, layout, ids)
}

spec fn Selection.marks_the_withdrawn(self, db: State) -> Bool {
  every it in @placings {
    (it.standing == :withdrawn) == (db.paintings.row(it.painting_id)?.withdrawal is not none)
  }
}

// It's the one hanging that the rules allow, after all of the withdrawals and swaps, oldest first.
spec fn Selection.follows_the_jury(
  self,
  db: State,
  exhibition_id: Text,
  layout: Layout,
  ids: [Text],
) -> Bool {
  events = @changes.map(it => it.event)
  is_the_history(events, db, exhibition_id, ids)
    and @works(db) == hanging_after(layout, ids.map(id => saved_work(db, id)), events)
}

pub spec fn Selection.works(self, db: State) -> [Placed] {
  @placings.map(it => Placed { work: saved_work(db, it.painting_id), standing: it.standing })
}

// In a valid State, every id in a verdict has its painting.
spec fn saved_work(db: State, id: Text) -> Work {
  painting = db.paintings.row(id) else return Work { id, painter: "", width: 1 }
  Work { id, painter: painting.painter_id, width: painting.details.width }
}

// It has each saved withdrawal and swap once, in the order of their ids, and nothing else.
spec fn is_the_history(events: [Event], db: State, exhibition_id: Text, ids: [Text]) -> Bool {
  (every event: Event {
    events.has(event)
      == (is_saved_withdrawal(event, db, ids) or is_saved_swap(event, db, exhibition_id))
  })
    and (if ids.all_distinct(id => id) { events.all_distinct(event => event) })
    and events.sorted((a, b) => a.id < b.id)
}

spec fn is_saved_withdrawal(event: Event, db: State, ids: [Text]) -> Bool {
  event.act is :withdrawal(id)
    and ids.has(id)
    and db.paintings.row(id)?.withdrawal is some(saved)
    and (event.id, event.at) == (saved.id, saved.at)
}

// A swap comes with the name of the secretary who made it.
spec fn is_saved_swap(event: Event, db: State, exhibition_id: Text) -> Bool {
  event.act is :swap(one_id, other_id, secretary)
    and db.swaps.row((exhibition_id, event.id)) is some(saved)
    and (one_id, other_id, event.at) == (saved.one_id, saved.other_id, saved.at)
    and secretary == (db.names.row(saved.secretary_id) else "")
}

spec fn hanging_after(layout: Layout, order: [Work], events: [Event]) -> [Placed] {
  event = events.last() else return hanging.at_the_close(layout, order)
  before = hanging_after(layout, order, events[..events.size - 1])
  match event.act {
    :withdrawal(id) => hanging.after_withdrawing(layout, before, id)
    :swap(one_id, other_id, _) => hanging.after_swapping(layout, before, one_id, other_id)
  }
}

// After any run of withdrawals and swaps, one more withdrawal leaves every other first work on its
// wall.
pub proof fn a_withdrawal_moves_no_other_first(
  layout: Layout,
  order: [Work],
  events: [Event],
  next: Event,
) {
  spec before = hanging_after(layout, order, events)
  claim if next.act is :withdrawal(id) {
    hanging.spares_the_others(before, hanging_after(layout, order, events + [next]), id)
  }

  always_fair(layout, order, events)
  if next.act is :withdrawal(id) { hanging.a_withdrawal_is_fair(layout, before, id) }
}

// ## Lemmas

spec fn withdraws(events: [Event], id: Text) -> Bool {
  any event in events { event.act == :withdrawal(id) }
}

proof fn history_has_every_withdrawal(
  events: [Event],
  db: State,
  exhibition_id: Text,
  ids: [Text],
) {
  require is_the_history(events, db, exhibition_id, ids)
  claim every id in ids {
    withdraws(events, id) == (db.paintings.row(id)?.withdrawal is not none)
  }

  prove every id in ids {
    if db.paintings.row(id)?.withdrawal is some(saved) {
      events.has(Event { id: saved.id, at: saved.at, act: :withdrawal(id) })
    }
  }
}

proof fn always_fair(layout: Layout, order: [Work], events: [Event]) {
  spec works = hanging_after(layout, order, events)
  claim hanging.is_fair(layout, works) and works.size == order.size
  claim every at, it in works { it.work == order[at] }
  claim if order.all_distinct(work => work.id) {
    every it in works { (it.standing is :withdrawn) == withdraws(events, it.work.id) }
  }

  if events.size == 0 {
    hanging.the_close_is_fair(layout, order)
    return
  }

  earlier = events[..events.size - 1]
  always_fair(layout, order, earlier)
  before = hanging_after(layout, order, earlier)
  match events[events.size - 1].act {
    :withdrawal(id) => hanging.a_withdrawal_is_fair(layout, before, id)
    :swap(one_id, other_id, _) => hanging.a_swap_is_fair(layout, before, one_id, other_id)
  }
}

// What the walls that members see have to do with the saved paintings.
part of selection

// `ids` is the jury's order.
spec fn Selection.is_right_for(self, db: State, layout: Layout, ids: [Text]) -> Bool {
  @placings.map(it => it.painting_id) == ids
    and @marks_the_withdrawn(db)
    and hanging.is_fair(layout, @works(db))
    and @follows_the_jury(db, layout, ids)
}

spec fn Selection.marks_the_withdrawn(self, db: State) -> Bool {
  every it in @placings {
    (it.standing == :withdrawn) == (db.paintings.row(it.painting_id)?.withdrawal is not none)
  }
}

// It's the one hanging that the rules allow, after all of the withdrawals, oldest first.
spec fn Selection.follows_the_jury(self, db: State, layout: Layout, ids: [Text]) -> Bool {
  gone = @changes.map(it => it.withdrawn)
  are_the_withdrawals(gone, db, ids)
    and @works(db) == hanging_after(layout, ids.map(id => saved_work(db, id)), gone)
}

spec fn Selection.works(self, db: State) -> [Placed] {
  @placings.map(it => Placed { work: saved_work(db, it.painting_id), standing: it.standing })
}

// In a valid State, every id in a verdict has its painting.
spec fn saved_work(db: State, id: Text) -> Work {
  painting = db.paintings.row(id) else return Work { id, painter: "", width: 1 }
  Work { id, painter: painting.painter_id, width: painting.details.width }
}

spec fn are_the_withdrawals(gone: [Text], db: State, ids: [Text]) -> Bool {
  (every id: Text {
    gone.has(id) == (ids.has(id) and db.paintings.row(id)?.withdrawal is not none)
  })
    and (if ids.all_distinct(id => id) { gone.all_distinct(id => id) })
    and gone.sorted((a, b) => withdrawal_id(db, a) < withdrawal_id(db, b))
}

spec fn withdrawal_id(db: State, painting_id: Text) -> Text {
  db.paintings.row(painting_id)?.withdrawal?.id else ""
}

spec fn hanging_after(layout: Layout, order: [Work], gone: [Text]) -> [Placed] {
  id = gone.last() else return hanging.at_the_close(layout, order)
  hanging.after_withdrawing(layout, hanging_after(layout, order, gone[..gone.size - 1]), id)
}

// After any run of withdrawals, one more leaves every other first work on its wall.
pub proof fn a_withdrawal_moves_no_other_first(
  layout: Layout,
  order: [Work],
  gone: [Text],
  id: Text,
) {
  spec before = hanging_after(layout, order, gone)
  claim hanging.spares_the_others(before, hanging_after(layout, order, gone + [id]), id)

  always_fair(layout, order, gone)
  hanging.a_withdrawal_is_fair(layout, before, id)
}

// ## Lemmas

proof fn always_fair(layout: Layout, order: [Work], gone: [Text]) {
  spec works = hanging_after(layout, order, gone)
  claim hanging.is_fair(layout, works) and works.size == order.size
  claim every at, it in works { it.work == order[at] }
  claim if order.all_distinct(work => work.id) {
    every it in works { (it.standing is :withdrawn) == gone.has(it.work.id) }
  }

  if gone.size == 0 {
    hanging.the_close_is_fair(layout, order)
    return
  }

  earlier = gone[..gone.size - 1]
  always_fair(layout, order, earlier)
  hanging.a_withdrawal_is_fair(layout, hanging_after(layout, order, earlier), gone[gone.size - 1])
}

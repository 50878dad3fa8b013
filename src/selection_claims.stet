// What the wall that members see has to do with the saved paintings, and why that's so.
part of selection

// `ids` is the jury's order.
spec fn Selection.is_right_for(self, db: State, layout: Layout, ids: [Text]) -> Bool {
  @placings.map(it => it.painting_id) == ids
    and @marks_the_withdrawn(db)
    and @is_fair(db, layout)
    and @follows_the_jury(db, layout, ids)
}

spec fn Selection.marks_the_withdrawn(self, db: State) -> Bool {
  every it in @placings {
    (it.standing == :withdrawn) == (db.paintings.row(it.painting_id)?.withdrawal is not none)
  }
}

spec fn Selection.is_fair(self, db: State, layout: Layout) -> Bool {
  (firsts, extras, reserves) = (@works(db, :first), @works(db, :extra), @works(db, :reserve))
  beside_firsts = layout.walls[0].width - span(layout, firsts)
  left_over = beside_firsts - span(layout, extras)

  // The last work needs no gap after it.
  is_never_overfilled = left_over + layout.gap >= 0
  is_full = every work in reserves { work.width > left_over }
  has_one_first_each = hanging.has_one_each(firsts)
    and every work in extras { has_painter(firsts, work.painter) }
  firsts_come_first = every work in reserves {
    has_painter(firsts, work.painter) or work.width > beside_firsts
  }

  is_never_overfilled and is_full and has_one_first_each and firsts_come_first
}

// It's the one hanging that the rules allow, after all of the withdrawals, oldest first.
spec fn Selection.follows_the_jury(self, db: State, layout: Layout, ids: [Text]) -> Bool {
  gone = @changes.map(it => it.withdrawn)
  row = row_after(layout, ids.map(id => saved_work(db, id)), gone)
  are_the_withdrawals(gone, db, ids) and every it in @placings {
    work = saved_work(db, it.painting_id)
    (it.standing == :first) == row.firsts.has(work)
      and (it.standing == :extra) == row.extras.has(work)
  }
}

spec fn Selection.works(self, db: State, standing: Standing) -> [Work] {
  @placings.filter(it => it.standing == standing).map(it => saved_work(db, it.painting_id))
}

// In a valid State, every id in a verdict has its painting.
spec fn saved_work(db: State, id: Text) -> Work {
  painting = db.paintings.row(id) else return Work { id, painter: "", width: 1 }
  Work { id, painter: painting.painter_id, width: painting.details.width }
}

spec fn are_the_withdrawals(gone: [Text], db: State, ids: [Text]) -> Bool {
  (every id: Text {
    gone.has(id) == (ids.has(id) and db.paintings.row(id)?.withdrawal is not none)
  })
    and (if ids.all_distinct(id => id) { gone.all_distinct(id => id) })
    and gone.sorted((a, b) => withdrawal_id(db, a) < withdrawal_id(db, b))
}

spec fn withdrawal_id(db: State, painting_id: Text) -> Text {
  db.paintings.row(painting_id)?.withdrawal?.id else ""
}

spec fn row_after(layout: Layout, order: [Work], gone: [Text]) -> Row {
  claim every work in result.firsts { left_after(order, gone).has(work) }

  if gone.size == 0 { return hanging.filled_row(layout, [], order) }
  hanging.refilled_row(
    layout,
    row_after(layout, order, gone[..gone.size - 1]),
    left_after(order, gone),
  )
}

spec fn left_after(order: [Work], gone: [Text]) -> [Work] {
  claim every work: Work {
    result.has(work) == (order.has(work) and not gone.has(work.id))
  }

  claim if has_no_repeat(order) { has_no_repeat(result) }

  id = gone.last() else return order
  left_after(order, gone[..gone.size - 1]).filter(work => work.id != id)
}

// After any run of withdrawals, one more leaves every other first work hanging.
pub proof fn a_withdrawal_takes_no_other_first_down(
  layout: Layout,
  order: [Work],
  gone: [Text],
  id: Text,
) {
  claim every work in row_after(layout, order, gone).firsts {
    work.id == id or row_after(layout, order, gone + [id]).firsts.has(work)
  }
}

// ## Lemmas

proof fn placings_show_the_hanging(
  chosen: Selection,
  db: State,
  order: [Work],
  hung: Hanging,
  remaining: [Work],
) {
  require hung.is_fair_to(remaining)
    and (every work in remaining { order.has(work) })
    and chosen.placings.size == order.size
  require every at, it in chosen.placings {
    saved_work(db, it.painting_id) == order[at]
      and it.standing == standing_of(order[at], hung, remaining)
  }

  claim if has_no_repeat(order) and hung.has_none_twice() { chosen.is_fair(db, hung.layout) }

  if not (has_no_repeat(order) and hung.has_none_twice()) { return }
  (firsts, extras) = (chosen.works(db, :first), chosen.works(db, :extra))
  works_have_their_standing(chosen, db, order, :first)
  works_have_their_standing(chosen, db, order, :extra)
  prove every work in hung.extras { remaining.has(work) }
  same_works_span_the_same(hung.layout, firsts, hung.firsts)
  same_works_span_the_same(hung.layout, extras, hung.extras)
  prove every work in chosen.works(db, :reserve) { remaining.has(work) and not hung.has(work) }
}

proof fn works_have_their_standing(
  chosen: Selection,
  db: State,
  order: [Work],
  standing: Standing,
) {
  require has_no_repeat(order) and chosen.placings.size == order.size
  require every at, it in chosen.placings { saved_work(db, it.painting_id) == order[at] }

  spec works = chosen.works(db, standing)
  claim has_no_repeat(works)
  claim every at, it in chosen.placings {
    if it.standing == standing { works.has(order[at]) }
  }

  claim every work in works {
    any at in 0..order.size {
      order[at] == work and chosen.placings[at].standing == standing
    }
  }
}

proof fn same_works_span_the_same(layout: Layout, these: [Work], those: [Work]) {
  require has_no_repeat(these) and every work in these { those.has(work) }
  require has_no_repeat(those) and every work in those { these.has(work) }
  claim span(layout, these) == span(layout, those)

  hanging.part_spans_no_more(layout, these, those)
  hanging.part_spans_no_more(layout, those, these)
}

// Why the hanging that the rules allow has no work twice, takes each in its turn, and takes no
// painter off the wall.
part of hanging

proof fn hangs_none_twice(layout: Layout, kept: [Work], queue: [Work]) {
  require has_one_each(kept) and every work in kept { queue.has(work) }

  spec row = filled_row(layout, kept, queue)
  claim if has_no_repeat(queue) { has_no_repeat(row.firsts + row.extras) }

  firsts_are_one_each(layout, kept, queue)
  extras_have_no_repeat(layout, row.firsts, queue)
  if has_no_repeat(queue) {
    prove every work in row.firsts + row.extras { queue.has(work) }
  }
}

proof fn firsts_are_one_each(layout: Layout, kept: [Work], queue: [Work]) {
  require has_one_each(kept)
  claim has_one_each(firsts_among(layout, kept, queue))

  if queue.size > 0 { firsts_are_one_each(layout, kept, queue[..queue.size - 1]) }
}

proof fn extras_have_no_repeat(layout: Layout, firsts: [Work], queue: [Work]) {
  claim if has_no_repeat(queue) { has_no_repeat(extras_among(layout, firsts, queue)) }

  if queue.size > 0 {
    extras_have_no_repeat(layout, firsts, queue[..queue.size - 1])
  }
}

proof fn takes_firsts_in_turn(layout: Layout, order: [Work]) {
  spec firsts = firsts_among(layout, [], order)
  claim every high in 0..order.size {
    span(layout, firsts) + order[high].width > layout.walls[0].width
      or is_shown_by(firsts, order, high)
  }

  claim if has_no_repeat(order) { firsts_are_in_turn(firsts, order) }

  if order.size == 0 { return }
  ahead = order[..order.size - 1]
  takes_firsts_in_turn(layout, ahead)
}

proof fn takes_extras_in_turn(layout: Layout, firsts: [Work], order: [Work]) {
  spec extras = extras_among(layout, firsts, order)
  claim every work in order {
    firsts.has(work)
      or extras.has(work)
      or span(layout, firsts) + span(layout, extras) + work.width > layout.walls[0].width
  }

  claim if has_no_repeat(order) { extras_are_in_turn(firsts, extras, order) }

  if order.size == 0 { return }
  ahead = order[..order.size - 1]
  takes_extras_in_turn(layout, firsts, ahead)
}

// Works that have already hung together leave room for a first by each of their painters.
proof fn keeps_every_painter(
  layout: Layout,
  row: [Work],
  kept: [Work],
  hung: [Work],
  reserves: [Work],
) {
  require span(layout, row) - layout.gap <= layout.walls[0].width and has_one_each(kept)
  require (every work in kept { row.has(work) }) and every work in hung { row.has(work) }
  claim every work in hung {
    has_painter(firsts_among(layout, kept, hung + reserves), work.painter)
  }

  if reserves.size > 0 {
    keeps_every_painter(layout, row, kept, hung, reserves[..reserves.size - 1])
    return
  }

  work = hung.last() else return
  ahead = hung[..hung.size - 1]
  earlier = firsts_among(layout, kept, ahead)
  keeps_every_painter(layout, row, kept, ahead, reserves)
  firsts_are_one_each(layout, kept, ahead)
  if not has_painter(earlier, work.painter) { part_spans_no_more(layout, earlier + [work], row) }
}

pub proof fn part_spans_no_more(layout: Layout, part: [Work], whole: [Work]) {
  require part.all_distinct(work => work) and every work in part { whole.has(work) }
  claim span(layout, part) <= span(layout, whole)

  last = part.last() else return
  at = whole.find(last) else return
  part_spans_no_more(layout, part[..part.size - 1], whole.without(at))
}

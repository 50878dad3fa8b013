// Why the hanging that the rules allow has no work twice, takes each in its turn, and takes no
// painter off the wall.
part of hanging

proof fn hangs_none_twice(wall: Wall, kept: [Work], queue: [Work]) {
  require has_one_each(kept) and every work in kept { queue.has(work) }

  spec row = filled_row(wall, kept, queue)
  claim if has_no_repeat(queue) { has_no_repeat(row.firsts + row.extras) }

  firsts_are_one_each(wall, kept, queue)
  extras_have_no_repeat(wall, row.firsts, queue)
  if has_no_repeat(queue) {
    prove every work in row.firsts + row.extras { queue.has(work) }
  }
}

proof fn firsts_are_one_each(wall: Wall, kept: [Work], queue: [Work]) {
  require has_one_each(kept)
  claim has_one_each(firsts_among(wall, kept, queue))

  if queue.size > 0 { firsts_are_one_each(wall, kept, queue[..queue.size - 1]) }
}

proof fn extras_have_no_repeat(wall: Wall, firsts: [Work], queue: [Work]) {
  claim if has_no_repeat(queue) { has_no_repeat(extras_among(wall, firsts, queue)) }

  if queue.size > 0 { extras_have_no_repeat(wall, firsts, queue[..queue.size - 1]) }
}

proof fn takes_firsts_in_turn(wall: Wall, order: [Work]) {
  spec firsts = firsts_among(wall, [], order)
  claim every high in 0..order.size {
    span(wall, firsts) + order[high].width > wall.width or is_shown_by(firsts, order, high)
  }

  claim if has_no_repeat(order) { firsts_are_in_turn(firsts, order) }

  if order.size == 0 { return }
  ahead = order[..order.size - 1]
  takes_firsts_in_turn(wall, ahead)
}

proof fn takes_extras_in_turn(wall: Wall, firsts: [Work], order: [Work]) {
  spec extras = extras_among(wall, firsts, order)
  claim every work in order {
    firsts.has(work)
      or extras.has(work)
      or span(wall, firsts) + span(wall, extras) + work.width > wall.width
  }

  claim if has_no_repeat(order) { extras_are_in_turn(firsts, extras, order) }

  if order.size == 0 { return }
  ahead = order[..order.size - 1]
  takes_extras_in_turn(wall, firsts, ahead)
}

// Works that have already hung together leave room for a first by each of their painters.
proof fn keeps_every_painter(
  wall: Wall,
  row: [Work],
  kept: [Work],
  hung: [Work],
  reserves: [Work],
) {
  require span(wall, row) - wall.gap <= wall.width and has_one_each(kept)
  require (every work in kept { row.has(work) }) and every work in hung { row.has(work) }
  claim every work in hung {
    has_painter(firsts_among(wall, kept, hung + reserves), work.painter)
  }

  if reserves.size > 0 {
    keeps_every_painter(wall, row, kept, hung, reserves[..reserves.size - 1])
    return
  }

  work = hung.last() else return
  ahead = hung[..hung.size - 1]
  earlier = firsts_among(wall, kept, ahead)
  keeps_every_painter(wall, row, kept, ahead, reserves)
  firsts_are_one_each(wall, kept, ahead)
  if not has_painter(earlier, work.painter) { part_spans_no_more(wall, earlier + [work], row) }
}

pub proof fn part_spans_no_more(wall: Wall, part: [Work], whole: [Work]) {
  require part.all_distinct(work => work) and every work in part { whole.has(work) }
  claim span(wall, part) <= span(wall, whole)

  last = part.last() else return
  at = whole.find(last) else return
  part_spans_no_more(wall, part[..part.size - 1], whole.without(at))
}

// Why the hanging that the rules allow is fair, takes each work in its turn, and spares the other
// painters when one is withdrawn or two are swapped.
part of hanging

pub proof fn the_close_is_fair(layout: Layout, order: [Work]) {
  spec works = at_the_close(layout, order)
  claim is_fair(layout, works) and passes_over_only_wider(works)
  claim works.size == order.size
  claim every at, it in works { it.work == order[at] and it.standing is not :withdrawn }

  waiting = order.map(work => Placed { work, standing: :reserve })
  firsts = with_firsts(layout, waiting, none, order.size)
  firsts_round(layout, waiting, none, order.size)
  takes_firsts_in_turn(layout, waiting, order.size)
  extras_round(layout, firsts, :reserves, waiting, order.size)
  takes_extras_in_turn(layout, firsts, waiting, order.size)
  extras_keep_it_fair(layout, firsts, works)
}

pub proof fn a_withdrawal_is_fair(layout: Layout, before: [Placed], id: Text) {
  require is_fair(layout, before)

  spec after = after_withdrawing(layout, before, id)
  claim is_fair(layout, after) and spares_the_others(before, after, id)
  claim withdraws_only(before, after, id)

  at = before.find_where(it => it.work.id == id) else return
  (kept, size) = (struck_out(before, at), before.size)
  striking_out(layout, before, at)
  bare = without_extras(kept)
  taking_down_makes_room(layout, kept, bare)
  firsts = with_firsts(layout, bare, before[at].standing.wall(), size)
  firsts_round(layout, bare, before[at].standing.wall(), size)
  rounds_of_extras(layout, firsts, kept)
  extras_keep_it_fair(layout, firsts, after)
  prove every i in 0..size {
    if kept[i].standing is :first(_) { after[i] == kept[i] }
  }
}

pub spec fn withdraws_only(before: [Placed], after: [Placed], id: Text) -> Bool {
  gone = before.find_where(it => it.work.id == id)
  after.size == before.size and every at, it in before {
    after[at].work == it.work
      and (after[at].standing is :withdrawn) == (it.standing is :withdrawn or gone == at)
  }
}

pub proof fn a_swap_is_fair(layout: Layout, before: [Placed], one_id: Text, other_id: Text) {
  require is_fair(layout, before)

  spec after = after_swapping(layout, before, one_id, other_id)
  claim is_fair(layout, after) and after.size == before.size
  claim every at, it in before {
    after[at].work == it.work and (after[at].standing is :withdrawn) == (it.standing is :withdrawn)
  }

  claim if may_swap(layout, before, one_id, other_id) {
    only_trade_walls(before, after, one_id, other_id)
  }

  if not may_swap(layout, before, one_id, other_id) { return }
  one = before.find_where(it => it.work.id == one_id) else return
  other = before.find_where(it => it.work.id == other_id) else return
  rooms_after_exchanging(layout, before, one, other)
}

// ## Single steps

// The walls are then within their lengths just if each work fitted once the other had left.
proof fn rooms_after_exchanging(layout: Layout, works: [Placed], one: Int, other: Int) {
  require 0 <= one < works.size and 0 <= other < works.size and is_within_the_walls(layout, works)
  claim if works[one].standing.wall() is some(one_wall)
      and works[other].standing.wall() is some(other_wall)
      and one_wall != other_wall {
    is_within_the_walls(layout, exchanged(works, one, other))
      == (fits(layout, restood(works, other, :reserve), works[one].work, other_wall)
        and fits(layout, restood(works, one, :reserve), works[other].work, one_wall))
  }

  first = carried(works[one].standing, works[other].standing.wall())
  second = carried(works[other].standing, works[one].standing.wall())
  room_after_one_change(layout, works, one, :reserve)
  room_after_one_change(layout, works, other, :reserve)
  room_after_one_change(layout, works, one, first)
  room_after_one_change(layout, restood(works, one, first), other, second)
}

proof fn room_after_one_change(layout: Layout, works: [Placed], at: Int, standing: Standing) {
  require 0 <= at < works.size

  spec changed = restood(works, at, standing)
  claim every wall in 0..layout.walls.size {
    room(layout, changed, wall)
      == room(layout, works, wall)
        + length_taken(layout, works[at], wall)
        - length_taken(layout, changed[at], wall)
  }
}

proof fn taking_down_makes_room(layout: Layout, before: [Placed], after: [Placed]) {
  require after.size == before.size and every at, it in after {
    it.work == before[at].work
      and (it.standing.wall() is none or it.standing.wall() == before[at].standing.wall())
  }

  claim every wall in 0..layout.walls.size {
    room(layout, after, wall) >= room(layout, before, wall)
  }

  if before.size > 0 {
    taking_down_makes_room(layout, before[..before.size - 1], after[..after.size - 1])
  }
}

proof fn striking_out(layout: Layout, before: [Placed], gone: Int) {
  require 0 <= gone < before.size and is_within_the_walls(layout, before)
  require has_one_first_each(before)

  spec kept = struck_out(before, gone)
  claim kept.size == before.size and kept[gone].standing is :withdrawn
  claim every at, it in before {
    kept[at].work == it.work
      and (at == gone
        or kept[at] == it
        or (it.standing is :extra(wall) and kept[at].standing == :first(wall)))
  }

  claim is_within_the_walls(layout, kept) and has_one_first_each(kept)

  taking_down_makes_room(layout, before, kept)
}

// ## Rounds

proof fn firsts_round(layout: Layout, start: [Placed], vacated: Size?, turns: Int) {
  require 0 <= turns <= start.size and is_within_the_walls(layout, start)
  require has_no_two_firsts(start)

  spec works = with_firsts(layout, start, vacated, turns)
  claim every at, it in start {
    works[at].work == it.work
      and (works[at] == it
        or (at < turns and it.standing is :reserve and works[at].standing is :first(_)))
  }

  claim is_within_the_walls(layout, works) and has_no_two_firsts(works)
  claim every at in 0..turns {
    if works[at].standing is :reserve {
      has_first(works, works[at].work.painter) or fits_nowhere(layout, works, works[at].work)
    }
  }

  if turns == 0 { return }
  firsts_round(layout, start, vacated, turns - 1)
  ahead = with_firsts(layout, start, vacated, turns - 1)
  room_after_one_change(layout, ahead, turns - 1, works[turns - 1].standing)
}

// Only reserves have changed, and they've become extras.
spec fn adds_only_extras(before: [Placed], after: [Placed]) -> Bool {
  after.size == before.size and every at, it in before {
    after[at].work == it.work
      and (after[at] == it or (it.standing is :reserve and after[at].standing is :extra(_)))
  }
}

proof fn extras_round(layout: Layout, start: [Placed], round: Round, was: [Placed], turns: Int) {
  require 0 <= turns <= start.size and was.size == start.size
  require is_within_the_walls(layout, start)

  spec works = with_extras(layout, start, round, was, turns)
  claim adds_only_extras(start, works) and is_within_the_walls(layout, works)
  claim every at in turns..start.size { works[at] == start[at] }
  claim every wall in 0..layout.walls.size {
    room(layout, works, wall) <= room(layout, start, wall)
  }

  claim every at in 0..turns {
    had_turn = (round is :gave_way and was[at].standing is :extra(_))
      or (round is :reserves and was[at].standing is :reserve)
    if had_turn and works[at].standing is :reserve { fits_nowhere(layout, works, works[at].work) }
  }

  if turns == 0 { return }
  extras_round(layout, start, round, was, turns - 1)
  ahead = with_extras(layout, start, round, was, turns - 1)
  room_after_one_change(layout, ahead, turns - 1, works[turns - 1].standing)
}

proof fn rounds_of_extras(layout: Layout, firsts: [Placed], was: [Placed]) {
  require was.size == firsts.size and is_within_the_walls(layout, firsts)
  require every at, it in firsts {
    if it.standing is :reserve { was[at].standing is :reserve | :extra(_) }
  }

  spec stayed = with_extras(layout, firsts, :staying, was, was.size)
  spec moved = with_extras(layout, stayed, :gave_way, was, was.size)
  spec works = with_extras(layout, moved, :reserves, was, was.size)
  claim adds_only_extras(firsts, works) and is_within_the_walls(layout, works)
  claim is_full(layout, works)

  extras_round(layout, firsts, :staying, was, was.size)
  extras_round(layout, stayed, :gave_way, was, was.size)
  extras_round(layout, moved, :reserves, was, was.size)
}

// An extra fits its wall, so it fitted beside the firsts alone, and so its painter has a first.
proof fn extras_keep_it_fair(layout: Layout, firsts: [Placed], works: [Placed]) {
  require has_no_two_firsts(firsts) and firsts_come_first(layout, firsts)
  require every it in firsts { it.standing is not :extra(_) }
  require adds_only_extras(firsts, works) and is_within_the_walls(layout, works)
  claim has_one_first_each(works) and firsts_come_first(layout, without_extras(works))

  prove every at in 0..works.size {
    if works[at].standing is :extra(wall) { fits(layout, firsts, works[at].work, wall) }
  } by {
    if works[at].standing is :extra(_) {
      taking_down_makes_room(layout, works, restood(firsts, at, works[at].standing))
    }
  }
}

// ## Turns at the close

proof fn takes_firsts_in_turn(layout: Layout, start: [Placed], turns: Int) {
  require 0 <= turns <= start.size and every it in start { it.standing is :reserve }

  spec works = with_firsts(layout, start, none, turns)
  claim every at in turns..start.size { works[at].standing is :reserve }
  claim every high in 0..turns {
    is_shown_by(works, high) or fits_nowhere(layout, works, works[high].work)
  }

  claim firsts_are_in_turn(works)

  if turns == 0 { return }
  takes_firsts_in_turn(layout, start, turns - 1)
  ahead = with_firsts(layout, start, none, turns - 1)
  room_after_one_change(layout, ahead, turns - 1, works[turns - 1].standing)
}

proof fn takes_extras_in_turn(layout: Layout, start: [Placed], was: [Placed], turns: Int) {
  require 0 <= turns <= start.size and was.size == start.size and is_within_the_walls(layout, start)
  require every it in was { it.standing is :reserve }
  require every it in start { it.standing is :reserve | :first(_) }
  claim extras_are_in_turn(with_extras(layout, start, :reserves, was, turns))

  if turns == 0 { return }
  takes_extras_in_turn(layout, start, was, turns - 1)
  extras_round(layout, start, :reserves, was, turns - 1)
}

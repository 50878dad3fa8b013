// What the claims about a hanging mean. This shares no code with hanging.stet, so that one slip
// can't change both. Each list of works is the jury's whole order.
part of hanging

// ## What must never happen

pub spec fn is_fair(layout: Layout, works: [Placed]) -> Bool {
  is_within_the_walls(layout, works)
    and has_one_first_each(works)
    and is_full(layout, works)
    and firsts_come_first(layout, without_extras(works))
}

// Each hung work is on one of the walls, and none is overfilled. Its last needs no gap after it.
spec fn is_within_the_walls(layout: Layout, works: [Placed]) -> Bool {
  (every it in works {
    if it.standing.wall() is some(wall) { wall < layout.walls.size }
  }) and every wall in 0..layout.walls.size { room(layout, works, wall) + layout.gap >= 0 }
}

spec fn has_one_first_each(works: [Placed]) -> Bool {
  has_no_two_firsts(works) and every it in works {
    if it.standing is :extra(_) { has_first(works, it.work.painter) }
  }
}

spec fn has_no_two_firsts(works: [Placed]) -> Bool {
  every j in 0..works.size {
    every i in 0..j {
      if works[i].standing is :first(_) and works[j].standing is :first(_) {
        works[i].work.painter != works[j].work.painter
      }
    }
  }
}

spec fn is_full(layout: Layout, works: [Placed]) -> Bool {
  every it in works {
    if it.standing is :reserve { fits_nowhere(layout, works, it.work) }
  }
}

// A painter who has nothing hung has nothing that would fit any wall.
spec fn firsts_come_first(layout: Layout, works: [Placed]) -> Bool {
  every it in works {
    if it.standing is :reserve {
      has_first(works, it.work.painter) or fits_nowhere(layout, works, it.work)
    }
  }
}

// Every other first stays on its wall, and whoever had any other work hanging still has a first.
pub spec fn spares_the_others(before: [Placed], after: [Placed], withdrawn_id: Text) -> Bool {
  after.size == before.size and every at, it in before {
    if it.work.id != withdrawn_id {
      (if it.standing is :first(_) { after[at] == it })
        and (if it.standing.wall() is not none { has_first(after, it.work.painter) })
    }
  }
}

// The two works have each other's wall. The order is the same, no other work has moved, and no
// first has come down or become an extra.
pub spec fn only_trade_walls(
  before: [Placed],
  after: [Placed],
  one_id: Text,
  other_id: Text,
) -> Bool {
  after.size == before.size
    and wall_with(after, one_id) == wall_with(before, other_id)
    and wall_with(after, other_id) == wall_with(before, one_id)
    and every at, it in before {
      after[at].work == it.work
        and (after[at].standing is :first(_)) == (it.standing is :first(_))
        and (after[at].standing is :extra(_)) == (it.standing is :extra(_))
        and (it.work.id == one_id or it.work.id == other_id or after[at] == it)
    }
}

pub spec fn wall_with(works: [Placed], id: Text) -> Size? {
  works[try works.find_where(it => it.work.id == id)].standing.wall()
}

// A work is passed over for one that's ranked lower only if it's wider, or if the lower one is
// another painter's first. So nobody's worst is their first while a better one would do.
spec fn passes_over_only_wider(works: [Placed]) -> Bool {
  firsts_are_in_turn(works) and extras_are_in_turn(works)
}

spec fn firsts_are_in_turn(works: [Placed]) -> Bool {
  every low in 0..works.size {
    every high in 0..low {
      if works[low].standing is :first(_) and works[high].work.width <= works[low].work.width {
        is_shown_by(works, high)
      }
    }
  }
}

// The painter of the work at `place` has their first there, or higher up.
spec fn is_shown_by(works: [Placed], place: Int) -> Bool {
  require 0 <= place < works.size

  any at in 0..=place {
    works[at].standing is :first(_) and works[at].work.painter == works[place].work.painter
  }
}

spec fn extras_are_in_turn(works: [Placed]) -> Bool {
  every low in 0..works.size {
    every high in 0..low {
      if works[low].standing is :extra(_) and works[high].work.width <= works[low].work.width {
        works[high].standing is :first(_) | :extra(_)
      }
    }
  }
}

// ## Fitting

// What's left of a wall, with a gap after each work that's on it.
spec fn room(layout: Layout, works: [Placed], wall: Int) -> Int {
  require 0 <= wall < layout.walls.size

  layout.walls[wall].width - works.sum(it => length_taken(layout, it, wall))
}

spec fn length_taken(layout: Layout, it: Placed, wall: Int) -> Int {
  if it.standing.wall() is some(own) and own == wall { it.work.width + layout.gap } else { 0 }
}

spec fn are_the_rooms(lengths: [Int], layout: Layout, works: [Placed]) -> Bool {
  lengths.size == layout.walls.size
    and every wall in 0..lengths.size { lengths[wall] == room(layout, works, wall) }
}

spec fn fits(layout: Layout, works: [Placed], work: Work, wall: Int) -> Bool {
  0 <= wall < layout.walls.size and work.width <= room(layout, works, wall)
}

spec fn fits_nowhere(layout: Layout, works: [Placed], work: Work) -> Bool {
  every wall in 0..layout.walls.size { not fits(layout, works, work, wall) }
}

// Of the first `count` walls, the one that it fits with the least room, or the earliest of those.
spec fn usual_choice(layout: Layout, works: [Placed], work: Work, count: Int) -> Size? {
  require 0 <= count <= layout.walls.size
  claim (result is none) == every wall in 0..count { not fits(layout, works, work, wall) }
  claim if result is some(chosen) {
    chosen < count and fits(layout, works, work, chosen) and every wall in 0..count {
      if fits(layout, works, work, wall) {
        room(layout, works, chosen) < room(layout, works, wall)
          or (room(layout, works, chosen) == room(layout, works, wall) and chosen <= wall)
      }
    }
  }

  if count == 0 { return none }
  (last, earlier) = (count - 1, usual_choice(layout, works, work, count - 1))
  if not fits(layout, works, work, last) { return earlier }
  if earlier is some(wall) and room(layout, works, wall) <= room(layout, works, last) {
    return wall
  }

  Size(last)
}

spec fn has_first(works: [Placed], painter: Text) -> Bool {
  any it in works { it.standing is :first(_) and it.work.painter == painter }
}

spec fn without_extras(works: [Placed]) -> [Placed] {
  works.map(it => if it.standing is :extra(_) {
    Placed { work: it.work, standing: :reserve }
  } else {
    it
  })
}

// ## The one hanging that the rules allow

pub spec fn at_the_close(layout: Layout, order: [Work]) -> [Placed] {
  waiting = order.map(work => Placed { work, standing: :reserve })
  firsts = with_firsts(layout, waiting, none, order.size)
  with_extras(layout, firsts, :reserves, waiting, order.size)
}

// The four steps of NOTES.md.
pub spec fn after_withdrawing(layout: Layout, works: [Placed], id: Text) -> [Placed] {
  at = works.find_where(it => it.work.id == id) else return works
  kept = struck_out(works, at)
  firsts = with_firsts(layout, without_extras(kept), works[at].standing.wall(), works.size)
  stayed = with_extras(layout, firsts, :staying, kept, works.size)
  moved = with_extras(layout, stayed, :gave_way, kept, works.size)
  with_extras(layout, moved, :reserves, kept, works.size)
}

// They hang on different walls, each fits once the other has left, and no reserve is then wronged.
pub spec fn may_swap(layout: Layout, works: [Placed], one_id: Text, other_id: Text) -> Bool {
  one = works.find_where(it => it.work.id == one_id) else return false
  other = works.find_where(it => it.work.id == other_id) else return false
  one_wall = works[one].standing.wall() else return false
  other_wall = works[other].standing.wall() else return false
  after = exchanged(works, one, other)
  one_wall != other_wall
    and fits(layout, restood(works, other, :reserve), works[one].work, other_wall)
    and fits(layout, restood(works, one, :reserve), works[other].work, one_wall)
    and is_full(layout, after)
    and firsts_come_first(layout, without_extras(after))
}

// A swap that's refused changes nothing.
pub spec fn after_swapping(
  layout: Layout,
  works: [Placed],
  one_id: Text,
  other_id: Text,
) -> [Placed] {
  one = works.find_where(it => it.work.id == one_id) else return works
  other = works.find_where(it => it.work.id == other_id) else return works
  if may_swap(layout, works, one_id, other_id) { exchanged(works, one, other) } else { works }
}

spec fn exchanged(works: [Placed], one: Int, other: Int) -> [Placed] {
  require 0 <= one < works.size and 0 <= other < works.size

  halfway = restood(works, one, carried(works[one].standing, works[other].standing.wall()))
  restood(halfway, other, carried(works[other].standing, works[one].standing.wall()))
}

spec fn carried(standing: Standing, to: Size?) -> Standing {
  match (standing, to) {
    (:first(_), some(wall)) => :first(wall)
    (:extra(_), some(wall)) => :extra(wall)
    else => standing
  }
}

spec fn struck_out(works: [Placed], at: Int) -> [Placed] {
  require 0 <= at < works.size

  rest = restood(works, at, :withdrawn)
  painter = works[at].work.painter
  best = rest.find_where(it => it.standing is :extra(_) and it.work.painter == painter)
  if works[at].standing is :first(_)
      and best is some(heir)
      and rest[heir].standing is :extra(wall) {
    restood(rest, heir, :first(wall))
  } else {
    rest
  }
}

// The hanging once the top `turns` works have each had their turn to be a first.
spec fn with_firsts(layout: Layout, start: [Placed], vacated: Size?, turns: Int) -> [Placed] {
  require 0 <= turns <= start.size
  claim result.size == start.size

  if turns == 0 { return start }
  ahead = with_firsts(layout, start, vacated, turns - 1)
  next = ahead[turns - 1]
  if next.standing is not :reserve or has_first(ahead, next.work.painter) { return ahead }
  if vacated is some(wall) and fits(layout, ahead, next.work, wall) {
    return restood(ahead, turns - 1, :first(wall))
  }

  usual = usual_choice(layout, ahead, next.work, layout.walls.size) else return ahead
  restood(ahead, turns - 1, :first(usual))
}

// The hanging once the top `turns` works have each had their turn in a round of extras.
spec fn with_extras(
  layout: Layout,
  start: [Placed],
  round: Round,
  was: [Placed],
  turns: Int,
) -> [Placed] {
  require 0 <= turns <= start.size and was.size == start.size
  claim result.size == start.size

  if turns == 0 { return start }
  ahead = with_extras(layout, start, round, was, turns - 1)
  (next, earlier) = (ahead[turns - 1], was[turns - 1].standing)
  if next.standing is not :reserve { return ahead }
  if round is :staying {
    if earlier is :extra(wall) and fits(layout, ahead, next.work, wall) {
      return restood(ahead, turns - 1, :extra(wall))
    }

    return ahead
  }

  has_turn = if round is :gave_way { earlier is :extra(_) } else { earlier is :reserve }
  if not has_turn { return ahead }
  usual = usual_choice(layout, ahead, next.work, layout.walls.size) else return ahead
  restood(ahead, turns - 1, :extra(usual))
}

spec fn restood(works: [Placed], at: Int, standing: Standing) -> [Placed] {
  require 0 <= at < works.size

  works.with_item_at(at, Placed { work: works[at].work, standing })
}

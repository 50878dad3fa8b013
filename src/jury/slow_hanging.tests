// Two slow models of the hanging, which are written from NOTES.md and share no code with it.
import random
import ../../share/measures { Layout, Length, Wall, one_wall }
import ../../share/standing { Standing }
import ./hanging { Work }

// ## Several walls

pub data Hook { work: Work, wall: Size }
pub data ModelWalls { layout: Layout, firsts: List<Hook> = [], extras: List<Hook> = [] }

// This is negative if the work doesn't fit.
fn ModelWalls.room_after(self, work: Work, wall: Size) -> Int {
  row = (@firsts + @extras).filter(it => it.wall == wall).map(it => it.work) + [work]
  @layout.walls[wall].width - row.sum(it => Int(it.width)) - (row.size - 1) * @layout.gap
}

fn ModelWalls.usual_wall(self, work: Work) -> Size? {
  List
    .filled_by(@layout.walls.size, wall => wall)
    .filter(wall => @room_after(work, wall) >= 0)
    .min_by(wall => (@room_after(work, wall), wall))
}

pub fn ModelWalls.wall_of(self, work: Work) -> Size? {
  (@firsts + @extras).first_where(it => it.work == work)?.wall
}

fn ModelWalls.shows(self, painter: Str) -> Bool { @firsts.any(it => it.work.painter == painter) }

// `remaining` is the jury's order without what's been withdrawn. The close starts from bare walls.
pub fn ModelWalls.rehung(self, remaining: [Work], vacated: Size? = none) -> ModelWalls {
  var next = ModelWalls { layout: @layout, firsts: @firsts.filter(it => remaining.has(it.work)) }
  var extras = List<Hook>()
  for work in remaining {
    hook = @extras.first_where(it => it.work == work) else continue
    if next.shows(work.painter) { extras.push(hook) } else { next.firsts.push(hook) }
  }

  reserves = remaining.filter(work => @wall_of(work) is none)
  for work in reserves {
    if next.shows(work.painter) { continue }
    if vacated is some(wall) and next.room_after(work, wall) >= 0 {
      next.firsts.push(Hook { work, wall })
    } else if next.usual_wall(work) is some(wall) {
      next.firsts.push(Hook { work, wall })
    }
  }

  for hook in extras {
    if next.room_after(hook.work, hook.wall) >= 0 { next.extras.push(hook) }
  }

  for work in extras.map(it => it.work) + reserves {
    if next.wall_of(work) is none and next.usual_wall(work) is some(wall) {
      next.extras.push(Hook { work, wall })
    }
  }

  next
}

// This is none if the swap is refused.
pub fn ModelWalls.swapped(self, one: Work, other: Work, remaining: [Work]) -> ModelWalls? {
  (one_wall, other_wall) = (try @wall_of(one), try @wall_of(other))
  if one_wall == other_wall { return none }
  var next = copy self
  next.firsts.retain(it => it.work != one and it.work != other)
  next.extras.retain(it => it.work != one and it.work != other)
  for hook in [Hook { work: one, wall: other_wall }, Hook { work: other, wall: one_wall }] {
    if next.room_after(hook.work, hook.wall) < 0 { return none }
    is_first = @firsts.any(it => it.work == hook.work)
    if is_first { next.firsts.push(hook) } else { next.extras.push(hook) }
  }

  // If the walls were filled again, nothing would come in.
  refilled = next.rehung(remaining)
  if remaining.any(work => refilled.wall_of(work) != next.wall_of(work)) { return none }
  next
}

pub fn ModelWalls.standing_of(self, work: Work, remaining: [Work]) -> Standing {
  if not remaining.has(work) { return :withdrawn }
  wall = @wall_of(work) else return :reserve
  if @firsts.any(it => it.work == work) { :first(wall) } else { :extra(wall) }
}

// Lengths are small, so that ties and exact fits are common.
fn random_order(seed: u32) -> List<Work> {
  var rng = random.new(seed)
  painters = 1 + rng.below(8)
  List.filled_by(rng.below(20), id => Work {
    id: "{id}",
    painter: "{rng.below(painters)}",
    width: 1 + rng.below(12),
  })
}

test "any run of withdrawals and swaps agrees with a slow model" (seed: u32, more: u32) {
  var rng = random.new(more)
  walls = List.filled_by(1 + rng.below(each(3, 12)), id => Wall {
    id,
    name: "Wall",
    width: 1 + rng.below(25),
  })

  (layout, order) = (Layout { walls, gap: rng.below(3) }, random_order(seed))
  var remaining = copy order, hung = hanging.hang(layout, order)
  var model = ModelWalls { layout }.rehung(order)
  loop {
    expect hung.works.map(it => it.standing) == order.map(it => model.standing_of(it, remaining))
    if remaining.is_empty() { break }
    if rng.below(2) == 0 {
      one = order[rng.below(order.size)]
      partners = order.filter(it => model.swapped(one, it, remaining) is not none)
      expect order.filter(it => hung.obstacle_to_swap(one.id, it.id) is none) == partners
      if partners.is_empty() { continue }
      other = partners[rng.below(partners.size)]
      hung.swap(one.id, other.id)
      model = model.swapped(one, other, remaining) else panic("it's a partner")
      continue
    }

    gone = remaining.remove(rng.below(remaining.size))
    hung.withdraw(gone.id)
    model = model.rehung(remaining, vacated: model.wall_of(gone))
  }
}

// ## One wall
// These were the rules before an exhibition could have several walls.

data ModelWall { layout: Layout, firsts: List<Work> = [], extras: List<Work> = [] }

fn ModelWall.fits(self, row: [Work]) -> Bool {
  row.sum(it => Int(it.width)) + (row.size - 1) * @layout.gap <= @layout.walls[0].width
}

fn ModelWall.has(self, work: Work) -> Bool { @firsts.has(work) or @extras.has(work) }

fn ModelWall.rehung(self, order: [Work]) -> ModelWall {
  var firsts = @firsts.filter(it => order.has(it)), extras = List<Work>()
  queue = order.sorted_by(it => not @has(it))
  for work in queue {
    if firsts.all(it => it.painter != work.painter) and @fits(firsts + [work]) { firsts.push(work) }
  }

  for work in queue {
    if not firsts.has(work) and @fits(firsts + extras + [work]) { extras.push(work) }
  }

  ModelWall { layout: @layout, firsts, extras }
}

test "with one wall, every selection is as it was before there could be more" (
  seed: u32,
  more: u32,
) {
  var rng = random.new(more)
  (layout, order) = (one_wall(1 + rng.below(60), gap: rng.below(3)), random_order(seed))
  var remaining = copy order, hung = hanging.hang(layout, order)
  var model = ModelWall { layout }.rehung(order)
  loop {
    for it in hung.works {
      expect (it.standing == :first(0)) == model.firsts.has(it.work)
      expect (it.standing == :extra(0)) == model.extras.has(it.work)
    }

    if remaining.is_empty() { break }
    hung.withdraw(remaining.remove(rng.below(remaining.size)).id)
    model = model.rehung(remaining)
  }
}

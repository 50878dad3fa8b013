// Fills the walls from the jury's order, fills them again when a painting is withdrawn, and swaps
// paintings between them.
part hanging_lemmas
part hanging_rules

import ../../share/measures { Layout, Length }
import ../../share/standing { Standing }

pub data Work { id: Text, painter: Text, width: Length }
pub data Placed { work: Work, standing: Standing }

// `works` is the jury's whole order. Each has one standing, so it can't be on two walls.
pub type Hanging { pub readonly layout: Layout, pub readonly works: List<Placed> }
  claim is_fair(@layout, @works)

pub fn hang(layout: Layout, order: [Work]) -> Hanging {
  claim result.layout == layout and result.works == at_the_close(layout, order)
  claim passes_over_only_wider(result.works)

  waiting = order.map(work => Placed { work, standing: :reserve })
  var works = copy waiting
  add_firsts(layout, edit works, none)
  add_extras(layout, edit works, :reserves, waiting)
  proof the_close_is_fair(layout, order)
  Hanging { layout, works }
}

// This keeps what it can, since in a fresh hanging a wide reserve could push off a painter who's
// been told they're in, and every painting might have to be carried to another wall.
pub fn Hanging.withdraw(edit self, id: Str) {
  claim @layout == old @layout and @works == after_withdrawing(@layout, old @works, id)
  claim spares_the_others(old @works, @works, id)

  proof a_withdrawal_is_fair(@layout, @works, id)
  at = @works.find_where(it => it.work.id == id) else return
  vacated = @works[at].standing.wall()
  strike_out(edit @works, at)

  // Only firsts count as taking room until all of them have been chosen.
  was = copy @works
  @works = only_firsts(was)
  add_firsts(@layout, edit @works, vacated)
  add_extras(@layout, edit @works, :staying, was)
  add_extras(@layout, edit @works, :gave_way, was)
  add_extras(@layout, edit @works, :reserves, was)
}

// Why two works can't be swapped. `needed` is the length that the wall's row would have.
pub type Obstacle =
  | not_hung(id: Text)
  | same_wall
  | overfills(wall: Size, needed: Int)
  | leaves_out(id: Text)

pub fn Hanging.obstacle_to_swap(self, one_id: Str, other_id: Str) -> Obstacle? {
  claim (result is none) == may_swap(@layout, @works, one_id, other_id)

  one_wall = @wall_of(one_id) else return :not_hung(one_id)
  other_wall = @wall_of(other_id) else return :not_hung(other_id)
  if one_wall == other_wall { return :same_wall }

  var works = copy @works
  exchange(edit works, one_id, other_id)
  spec one = @works.find_where(it => it.work.id == one_id) else 0
  spec other = @works.find_where(it => it.work.id == other_id) else 0
  proof rooms_after_exchanging(@layout, @works, one, other)
  prove works == exchanged(@works, one, other)
  prove has_one_first_each(works)
  free = free_lengths(@layout, works)
  if free.find_where(length => length + @layout.gap < 0) is some(wall) {
    return :overfills(wall, @layout.walls[wall].width - free[wall] - @layout.gap)
  }

  // A swap changes nothing else, so it mustn't leave room that a reserve has a right to.
  owed_a_place(@layout, works).map(id => Obstacle.leaves_out(id))
}

// The best reserve that fits a wall. For a painter with nothing hung, only firsts take room.
fn owed_a_place(layout: Layout, works: [Placed]) -> Text? {
  claim if has_one_first_each(works) {
    (result is none)
      == (is_full(layout, works) and firsts_come_first(layout, without_extras(works)))
  }

  (free, beside_firsts) = (free_lengths(layout, works), free_lengths(layout, only_firsts(works)))
  shown = painters_shown(works)
  proof taking_down_makes_room(layout, works, without_extras(works))
  for at, it in works {
    invariant every done in works[..at] {
      if done.standing is :reserve {
        fits_nowhere(layout, works, done.work)
          and (has_first(works, done.work.painter)
            or fits_nowhere(layout, without_extras(works), done.work))
      }
    }

    if it.standing is not :reserve { continue }
    lengths = if shown.has(it.work.painter) { free } else { beside_firsts }
    if tightest(lengths, it.work.width) is not none { return it.work.id }
  }

  none
}

pub fn Hanging.swap(edit self, one_id: Str, other_id: Str) {
  require @obstacle_to_swap(one_id, other_id) is none
  claim @layout == old @layout and @works == after_swapping(@layout, old @works, one_id, other_id)
  claim only_trade_walls(old @works, @works, one_id, other_id)

  proof a_swap_is_fair(@layout, @works, one_id, other_id)
  exchange(edit @works, one_id, other_id)
}

pub fn Hanging.wall_of(self, id: Str) -> Size? {
  claim result == wall_with(@works, id)

  @works.first_where(it => it.work.id == id)?.standing.wall()
}

fn exchange(edit works: List<Placed>, one_id: Str, other_id: Str) {
  one = works.find_where(it => it.work.id == one_id) else panic("it's hung")
  other = works.find_where(it => it.work.id == other_id) else panic("it's hung")
  (one_was, other_was) = (works[one].standing, works[other].standing)
  works[one].standing = in_place_of(one_was, other_was)
  works[other].standing = in_place_of(other_was, one_was)
}

fn in_place_of(own: Standing, partner: Standing) -> Standing {
  wall = partner.wall() else panic("it's hung")
  if own is :first(_) { :first(wall) } else { :extra(wall) }
}

fn only_firsts(works: [Placed]) -> List<Placed> {
  claim result == without_extras(works)

  works.map(it => if it.standing is :extra(_) {
    Placed { ..it, standing: :reserve }
  } else {
    copy it
  })
}

fn painters_shown(works: [Placed]) -> Set<Text> {
  claim every painter: Text { result.has(painter) == has_first(works, painter) }

  Set.of(works.filter(it => it.standing is :first(_)).map(it => it.work.painter))
}

// If it was its painter's first, their best extra takes over, where it hangs.
fn strike_out(edit works: List<Placed>, at: Size) {
  require at < works.size
  claim works == struck_out(old works, at)

  gone = copy works[at]
  works[at].standing = :withdrawn
  if gone.standing is not :first(_) { return }
  heir = works.find_where(it => it.standing is :extra(_) and it.work.painter == gone.work.painter)
  if heir is some(next) and works[next].standing is :extra(wall) {
    works[next].standing = :first(wall)
  }
}

fn add_firsts(layout: Layout, edit works: List<Placed>, vacated: Size?) {
  claim works == with_firsts(layout, old works, vacated, (old works).size)

  var free = free_lengths(layout, works)
  var shown = painters_shown(works)
  for at in 0..works.size {
    invariant works == with_firsts(layout, old works, vacated, at)
    invariant are_the_rooms(free, layout, works)
    invariant every painter: Text { shown.has(painter) == has_first(works, painter) }

    work = works[at].work
    if works[at].standing is not :reserve or shown.has(work.painter) { continue }
    wall = (if_it_fits(free, work.width, vacated) else tightest(free, work.width)) else continue
    proof room_after_one_change(layout, works, at, :first(wall))
    free[wall] -= work.width + layout.gap
    shown.add(work.painter)
    works[at].standing = :first(wall)
  }
}

// Whose turn it is to be hung as extras.
type Round = staying | gave_way | reserves

// `was` shows where the extras hung before they were taken down.
fn add_extras(layout: Layout, edit works: List<Placed>, round: Round, was: [Placed]) {
  require was.size == works.size
  claim works == with_extras(layout, old works, round, was, was.size)

  var free = free_lengths(layout, works)
  for at in 0..works.size {
    invariant works == with_extras(layout, old works, round, was, at)
    invariant are_the_rooms(free, layout, works)

    if works[at].standing is not :reserve { continue }
    width = works[at].work.width
    choice = match (round, was[at].standing) {
      (:staying, :extra(own_wall)) => if_it_fits(free, width, own_wall)
      (:gave_way, :extra(_)) | (:reserves, :reserve) => tightest(free, width)
      else => none
    }

    wall = choice else continue
    free[wall] -= width + layout.gap
    works[at].standing = :extra(wall)
  }
}

// The widest work that each wall could still take.
fn free_lengths(layout: Layout, works: [Placed]) -> List<Int> {
  claim are_the_rooms(result, layout, works)

  var free = layout.walls.map(wall => Int(wall.width))
  for it in works {
    if it.standing.wall() is some(wall) { free[wall] -= it.work.width + layout.gap }
  }

  free
}

fn if_it_fits(free: [Int], width: Length, wanted: Size?) -> Size? {
  wall = try wanted
  if width <= free[wall] { wall } else { none }
}

fn tightest(free: [Int], width: Length) -> Size? {
  claim is_tightest(result, free, width)

  var best: Size? = none
  for wall, length in free {
    if width <= length and (best is not some(other) or length < free[other]) { best = wall }
  }

  best
}

spec fn is_tightest(choice: Size?, free: [Int], width: Int) -> Bool {
  best = choice else return every length in free { length < width }
  best < free.size and width <= free[best] and every wall, length in free {
    length < width or free[best] < length or (free[best] == length and best <= wall)
  }
}

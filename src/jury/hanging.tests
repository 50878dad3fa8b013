import random
import ../../share/measures { Gap, Wall, one_wall }

// A work such as "a2" is by the painter "a".
fn works(entries: [(Str, Length)]) -> List<Work> {
  entries.map(((id, width)) => Work { id, painter: id.first_bytes(1), width })
}

fn Hanging.hung(self) -> List<Work> {
  @works.filter(it => it.standing.wall() is not none).map(it => it.work)
}

fn ids(hanging: Hanging) -> Text { hanging.hung().map(it => it.id).sorted().join(" ") }

fn Hanging.without(self, id: Str) -> Hanging {
  var next = copy self
  next.withdraw(id)
  next
}

const bare = one_wall(300, gap: 0)

test "a gap goes between neighbors, and not at the ends" {
  order = works([("a1", 100), ("b1", 100), ("c1", 80)])
  expect ids(hang(one_wall(300, gap: 10), order)) == "a1 b1 c1"
  expect ids(hang(one_wall(299, gap: 10), order)) == "a1 b1"
}

test "a second work waits for a first that's ranked below it" {
  expect ids(hang(bare, works([("a1", 100), ("a2", 100), ("a3", 100), ("b1", 100)]))) == "a1 a2 b1"
}

test "if a painter's best is too wide, their next is their first" {
  expect ids(hang(bare, works([("a1", 200), ("b1", 150), ("a2", 100), ("b2", 90)]))) == "a1 b2"
}

test "a withdrawal brings in the best reserve that fits" {
  order = works([("a1", 100), ("b1", 200), ("c1", 150), ("d1", 100), ("e1", 100)])
  expect ids(hang(bare, order).without("a1")) == "b1 d1"
}

test "a wide reserve doesn't push off someone's only work" {
  order = works([("a1", 200), ("b1", 250), ("c1", 100)])
  expect ids(hang(bare, order).without("a1")) == "c1"
}

test "a second work gives way to a first that then fits" {
  order = works([("a1", 100), ("b1", 100), ("c1", 150), ("a2", 100), ("a3", 100)])
  expect ids(hang(bare, order)) == "a1 a2 b1"
  expect ids(hang(bare, order).without("b1")) == "a1 c1"
}

// ## Several walls

fn walls_of(widths: [Length], gap: Gap = 0) -> Layout {
  Layout {
    walls: List.filled_by(widths.size, id => Wall { id, name: "Wall", width: widths[id] }),
    gap,
  }
}

// What's on each wall, in the jury's order.
fn Hanging.rows(self) -> List<List<Work>> {
  List.filled_by(@layout.walls.size, wall => {
    @works.filter(it => it.standing.wall() == wall).map(it => it.work)
  })
}

fn rows(hanging: Hanging) -> Text {
  hanging.rows().map(row => row.map(it => it.id).join(" ")).join(" | ")
}

test "a work goes where it leaves the least room, or to the earlier of two such walls" {
  expect rows(hang(walls_of([200, 110, 110, 90]), works([("a1", 100)]))) == " | a1 |  | "

  // Beside a1, b1 needs a gap too, which makes that wall the tighter.
  order = works([("a1", 100), ("b1", 50)])
  expect rows(hang(walls_of([65, 170], gap: 10), order)) == " | a1 b1"
}

// README.md warns of this.
test "works aren't shuffled, even where another arrangement would hold them all" {
  order = works([("a1", 40), ("b1", 40), ("c1", 60), ("d1", 60)])
  expect rows(hang(walls_of([100, 100]), order)) == "a1 b1 | c1"
}

test "first works are counted over all the walls" {
  order = works([("a1", 100), ("a2", 100), ("b1", 100)])
  expect rows(hang(walls_of([100, 100]), order)) == "a1 | b1"
}

test "a painter's best hanging extra becomes their first, and not a better reserve" {
  order = works([("a1", 100), ("a2", 90), ("a3", 40), ("a4", 30), ("b1", 100)])
  next = hang(walls_of([100, 100, 40, 30]), order).without("a1")
  expect next.works.map(it => it.standing)
    == [:withdrawn, :extra(0), :first(2), :extra(3), :first(1)]
}

test "a new first goes on the wall just vacated, though another is tighter" {
  order = works([("a1", 120), ("b1", 50), ("b2", 50), ("a2", 50)])
  hung = hang(walls_of([100, 120]), order)
  expect rows(hung) == "b1 b2 | a1" and rows(hung.without("a1")) == "b1 b2 | a2"
}

test "an extra stays where it is, though a tighter wall has come free" {
  order = works([("a1", 60), ("b1", 100), ("b2", 60)])
  hung = hang(walls_of([60, 200]), order)
  expect rows(hung) == "a1 | b1 b2" and rows(hung.without("a1")) == " | b1 b2"
}

test "an extra that gave way is hung before a reserve that's ranked higher" {
  order = works([("a1", 100), ("b1", 60), ("a2", 65), ("a3", 60), ("a4", 40), ("b2", 80)])
  hung = hang(walls_of([210, 60]), order)
  expect rows(hung) == "a1 a2 a4 | b1" and rows(hung.without("b1")) == "a1 b2 | a4"
}

fn Hanging.firsts(self) -> List<Placed> { @works.filter(it => it.standing is :first(_)) }

fn can_hold(layout: Layout, wall: Size, row: [Work]) -> Bool {
  row.sum(work => Int(work.width)) + (row.size - 1) * layout.gap <= layout.walls[wall].width
}

test "through any run of withdrawals, the walls stay fair and nobody loses their place" (
  seed: u32,
) {
  var rng = random.new(seed), remaining = List<Work>()
  layout =
    walls_of(List.filled_by(1 + rng.below(4), _ => Length(1 + rng.below(30))), gap: rng.below(3))
  for id in 0..12 {
    remaining.push(Work { id: "{id}", painter: "{rng.below(5)}", width: 1 + rng.below(10) })
  }

  var hanging = hang(layout, remaining)
  while not remaining.is_empty() {
    gone = remaining.remove(rng.below(remaining.size))
    next = hanging.without(gone.id)
    (hung, shown) = (next.hung(), next.hung().map(work => work.painter))
    expect not hung.has(gone) and next.rows().sum(row => row.size) == hung.size
    for wall, row in next.rows() {
      firsts = next.firsts().filter(it => it.standing == :first(wall)).map(it => it.work)
      expect can_hold(layout, wall, row)
      for work in remaining {
        expect hung.has(work) or not can_hold(layout, wall, row + [work])
        expect shown.has(work.painter) or not can_hold(layout, wall, firsts + [work])
      }
    }

    expect hanging.firsts().all(it => it.work == gone or next.works.has(it))
    expect hanging.hung().all(work => work == gone or shown.has(work.painter))
    if not hanging.hung().has(gone) { expect next.rows() == hanging.rows() }
    hanging = next
  }
}

// README.md warns of this.
test "the same two withdrawals can give another wall in the other order" {
  order = works([("a1", 150), ("b1", 50), ("c1", 200), ("d1", 100)])
  hung = hang(one_wall(200, gap: 0), order)
  expect ids(hung.without("a1").without("b1")) == "d1"
  expect ids(hung.without("b1").without("a1")) == "c1"
}

// ## Swaps

fn Hanging.swapped(self, one_id: Str, other_id: Str) -> Hanging {
  var next = copy self
  next.swap(one_id, other_id)
  next
}

test "a first and an extra change walls, and stay a first and an extra" {
  hung = hang(walls_of([60, 200], gap: 10), works([("a1", 60), ("b1", 130), ("b2", 50)]))
  next = hung.swapped("a1", "b2")
  expect next.works.map(it => it.standing) == [:first(1), :first(1), :extra(0)]
  expect hung.swapped("b2", "a1") == next and next.swapped("a1", "b2") == hung
}

test "a swap needs two works that hang on different walls, and room for each with its gap" {
  order = works([("a1", 60), ("b1", 130), ("c1", 50), ("d1", 300)])
  hung = hang(walls_of([60, 199], gap: 10), order)
  expect hung.obstacle_to_swap("a1", "c1") == :overfills(1, 200)
  expect hung.obstacle_to_swap("b1", "c1") == :same_wall
  expect hung.obstacle_to_swap("a1", "a1") == :same_wall
  expect hung.obstacle_to_swap("a1", "d1") == :not_hung("d1")
  expect hung.obstacle_to_swap("z1", "a1") == :not_hung("z1")
  expect hung.without("c1").obstacle_to_swap("a1", "c1") == :not_hung("c1")
}

test "a swap can't leave a space that a reserve fits, even one whose painter is hung" {
  (painter, width) = (each("a2", "d1"), each(Length(60), 61))
  hung = hang(walls_of([100, 100]), works([("a1", 40), ("b1", 40), ("c1", 60), (painter, width)]))
  expect rows(hung) == "a1 b1 | c1"
  expect hung.obstacle_to_swap("a1", "c1") == if width == 60 { :leaves_out(painter) } else { none }
}

test "a swap can't leave an extra hanging where a left-out painter's first would fit" {
  reserve = each("c1", "a2")
  hung = hang(walls_of([100, 50]), works([("a1", 30), ("b1", 50), ("b2", 40), (reserve, 70)]))
  expect rows(hung) == "b1 b2 | a1"
  expect hung.obstacle_to_swap("a1", "b1") == if reserve == "c1" { :leaves_out("c1") } else { none }
}

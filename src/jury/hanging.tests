import random
import ../../share/measures { one_wall }

// A work such as "a2" is by the painter "a".
fn works(entries: [(Str, Length)]) -> List<Work> {
  entries.map(((id, width)) => Work { id, painter: id.first_bytes(1), width })
}

fn ids(hanging: Hanging) -> Text {
  (hanging.firsts + hanging.extras).map(it => it.id).sorted().join(" ")
}

fn after_withdrawing(id: Str, wall: Layout, order: [Work]) -> Text {
  ids(hang(wall, order).refilled(order.filter(work => work.id != id)))
}

const bare = one_wall(300, gap: 0)

test "a gap goes between neighbors, and not at the ends" {
  order = works([("a1", 100), ("b1", 100), ("c1", 80)])
  expect ids(hang(one_wall(300, gap: 10), order)) == "a1 b1 c1"
  expect ids(hang(one_wall(299, gap: 10), order)) == "a1 b1"
}

test "a second work waits for a first that's ranked below it" {
  expect ids(hang(bare, works([("a1", 100), ("a2", 100), ("a3", 100), ("b1", 100)]))) == "a1 a2 b1"
}

test "if a painter's best is too wide, their next is their first" {
  expect ids(hang(bare, works([("a1", 200), ("b1", 150), ("a2", 100), ("b2", 90)]))) == "a1 b2"
}

test "a withdrawal brings in the best reserve that fits" {
  order = works([("a1", 100), ("b1", 200), ("c1", 150), ("d1", 100), ("e1", 100)])
  expect after_withdrawing("a1", bare, order) == "b1 d1"
}

test "a wide reserve doesn't push off someone's only work" {
  order = works([("a1", 200), ("b1", 250), ("c1", 100)])
  expect after_withdrawing("a1", bare, order) == "c1"
}

test "a second work gives way to a first that then fits" {
  order = works([("a1", 100), ("b1", 100), ("c1", 150), ("a2", 100), ("a3", 100)])
  expect ids(hang(bare, order)) == "a1 a2 b1"
  expect after_withdrawing("b1", bare, order) == "a1 c1"
}

fn fits(wall: Layout, row: [Work]) -> Bool {
  row.sum(work => Int(work.width)) + (row.size - 1) * wall.gap <= wall.walls[0].width
}

test "through any run of withdrawals, the wall stays fair and nobody loses their place" (
  seed: u32,
) {
  var rng = random.new(seed), remaining = List<Work>()
  wall = one_wall(1 + rng.below(30), gap: rng.below(3))
  for id in 0..12 {
    remaining.push(Work { id: "{id}", painter: "{rng.below(5)}", width: 1 + rng.below(10) })
  }

  var hanging = hang(wall, remaining)
  while not remaining.is_empty() {
    gone = remaining.remove(rng.below(remaining.size))
    next = hanging.refilled(remaining)
    row = next.firsts + next.extras
    expect fits(wall, row) and Set.of(row.map(work => work.id)).size == row.size
    for work in remaining {
      expect next.has(work) or not fits(wall, row + [work])
      expect shows_painter(row, work.painter) or not fits(wall, next.firsts + [work])
      if hanging.firsts.has(work) { expect next.has(work) }
      if hanging.has(work) { expect shows_painter(row, work.painter) }
      if not hanging.has(gone) { expect next.has(work) == hanging.has(work) }
    }

    hanging = next
  }
}

// README.md warns of this.
test "the same two withdrawals can give another wall in the other order" {
  order = works([("a1", 150), ("b1", 50), ("c1", 200), ("d1", 100)])
  hung = hang(one_wall(200, gap: 0), order)
  expect ids(hung.refilled(order[1..]).refilled(order[2..])) == "d1"
  expect ids(hung.refilled(order[..1] + order[2..]).refilled(order[2..])) == "c1"
}

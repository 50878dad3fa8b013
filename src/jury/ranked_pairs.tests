import random

fn repeated(groups: [(Size, List<Size>)]) -> List<List<Size>> {
  groups.flat_map(((times, ballot)) => List.filled(times, ballot))
}

// The textbook's example: Memphis, Nashville, Chattanooga and Knoxville.
test "Tennessee chooses Nashville" {
  ballots =
    repeated([(42, [0, 1, 2, 3]), (26, [1, 2, 3, 0]), (15, [2, 3, 1, 0]), (17, [3, 2, 1, 0])])
  expect count(4, ballots).order == [1, 2, 3, 0]
}

test "the weakest preference in a circle is skipped" {
  counted = count(3, repeated([(4, [2, 1, 0]), (3, [1, 0, 2]), (2, [0, 2, 1])]))
  expect counted.order == [2, 1, 0]
  expect counted.skipped == [Preference { winner: 0, loser: 2, wins: 5, losses: 4 }]
}

test "with nothing to go on, the order is that of entry" {
  expect count(3, []).order == [0, 1, 2] and count(0, []).order.is_empty()
}

// The only voter's own painting is compared with nothing, so only the rule for ties places it.
test "a painting that's on no ballot is never below its place of entry, and may be last" {
  expect count(3, [[1, 2]]).order == [0, 1, 2] and count(3, [[2, 1]]).order == [0, 2, 1]
  expect count(3, [[0, 2]]).order == [0, 1, 2] and count(3, [[2, 0]]).order == [1, 2, 0]
  expect count(3, [[0, 1]]).order == [0, 1, 2] and count(3, [[1, 0]]).order == [1, 0, 2]
}

// If being left out counted as last, the painter's ballot would cancel the other one.
test "the other voter's favorite comes first, wherever it was entered" {
  (own, a, b) = each((0, 1, 2), (1, 0, 2), (2, 0, 1), (0, 2, 1), (1, 2, 0), (2, 1, 0))
  expect count(3, [[own, a, b], [a, b]]).order == [own, a, b]
}

// The painter of 1 puts 2 above 0, and the other ballot has 0 above 1. README.md warns of this.
test "how a painter ranks the others can still move their own painting down" {
  expect count(3, [[0, 1]]).order == [0, 1, 2]
  expect count(3, [[0, 1], [2, 0]]).order == [2, 0, 1]
}

// Up to seven paintings by up to six painters, who each rank the others' at random.
fn random_jury(seed: u32) -> (Size, List<List<Size>>) {
  var rng = random.new(seed), ballots = List<List<Size>>()
  (paintings, painters) = (rng.below(8), 1 + rng.below(6))
  for painter in 0..painters {
    all: List<Size> = List.filled_by(paintings, painting => painting)
    var ballot = all.filter(painting => painting % painters != painter)
    rng.shuffle(edit ballot)
    ballots.push(ballot)
  }

  (paintings, ballots)
}

fn leads_to(locked: [Preference], from: Size, to: Size) -> Bool {
  from == to or locked.any(it => it.winner == from and leads_to(locked, it.loser, to))
}

test "it skips just what a plain search for circles does" (seed: u32) {
  (paintings, ballots) = random_jury(seed)
  var locked = List<Preference>(), skipped = List<Preference>()
  for it in preferences.strongest_first(paintings, ballots) {
    if leads_to(locked, it.loser, it.winner) { skipped.push(it) } else { locked.push(it) }
  }

  counted = count(paintings, ballots)
  expect counted.locked == locked and counted.skipped == skipped
}

test "the order in which ballots were cast makes no difference" (seed: u32) {
  (paintings, ballots) = random_jury(seed)
  var shuffled = copy ballots, rng = random.new(seed)
  rng.shuffle(edit shuffled)
  expect count(paintings, shuffled) == count(paintings, ballots)
}

test "a painting that beats every other comes first, and an unbeaten one yields to no later entry" (
  seed: u32,
) {
  (paintings, ballots) = random_jury(seed)
  (order, all) = (count(paintings, ballots).order, preferences.strongest_first(paintings, ballots))
  for place, painting in order {
    if all.count(it => it.winner == painting) == paintings - 1 { expect place == 0 }
    if not all.any(it => it.loser == painting) { expect order[..place].all(it => it < painting) }
  }
}

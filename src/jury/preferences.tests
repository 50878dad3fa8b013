fn pairs(count: Size, ballots: [List<Size>]) -> List<(Size, Size)> {
  strongest_first(count, ballots).map(it => (it.winner, it.loser))
}

test "a painting that's missing from a ballot neither wins nor loses on it" {
  found = strongest_first(3, [[0, 1], [1, 2], [1, 2]])
  expect found == [
    Preference { winner: 0, loser: 1, wins: 1, losses: 0 },
    Preference { winner: 1, loser: 2, wins: 2, losses: 0 },
  ]
}

test "an even split is no preference" {
  expect pairs(2, [[0, 1], [1, 0]]).is_empty() and pairs(2, []).is_empty()
}

test "a 2–0 is stronger than a 4–1, though its margin is smaller" {
  ballots: List<List<Size>> = [[0, 1], [0, 1], [0, 1], [0, 1], [1, 0], [2, 3], [2, 3]]
  expect pairs(4, ballots) == [(2, 3), (0, 1)]
}

test "among equals, the earlier winner goes first, and then the later loser" {
  expect pairs(3, [[1, 0, 2]]) == [(0, 2), (1, 2), (1, 0)]
}

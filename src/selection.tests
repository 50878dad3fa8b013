// Which wall each work is hung on. jury/hanging.tests tries the rules without the server.
import server/scenarios { kill, start }
import ./examples { three_walls, with_a_nook }
import ./helpers { set_up }
import ./main { play }

with scenarios

test "works are hung wall by wall, and are never shuffled to make room" {
  play(() => {
    show = set_up(three_walls, :closed)
    expect show.standings() == [
      "Sea first on Back", "Market extra on Front", "Hills first on Door", "Boats first on Front",
      "Drums reserve", "Rain first on Front", "Palms reserve",
    ]

    show.ann.send(show.withdrawing("Sea"))
    for title in ["Boats", "Rain"] { show.secretary.send(show.withdrawing_for(title, "Sold")) }
    expect show.standings() == [
      "Sea withdrawn", "Market first on Front", "Hills first on Door", "Boats withdrawn",
      "Drums reserve", "Rain withdrawn", "Palms extra on Back",
    ]

    show.ann.send(show.withdrawing("Market"))
    expect show.standings()[4] == "Drums first on Front"
    seen = show.overview()
    kill()
    start([])
    expect show.overview() == seen
  })
}

test "a tie goes to the wall that's listed earlier at the close" {
  play(() => {
    (show, is_swapped) = (set_up(with_a_nook, :voted), each(false, true))
    if is_swapped {
      _ = show.secretary.send(show.replanning(layout => layout.walls.swap(0, 1)))
    }

    (earlier, later) = if is_swapped { ("West", "East") } else { ("East", "West") }
    show.close()
    expect show.standings() == ["Sea first on {earlier}", "Hills first on {later}", "Boats reserve"]
  })
}

import tasks
import server/scenarios { kill, start }
import ./helpers { closed, open_for_votes }
import ./main { play }

with scenarios

test "closing counts the ballots and fills the wall, and a restart changes nothing" {
  play(() => {
    show = closed()
    expected: List<Text> = [
      "Sea first", "Market reserve", "Boats first", "Hills first", "Drums reserve",
    ]
    expect show.standings() == expected
    kill()
    start([])
    expect show.standings() == expected
  })
}

test "only the secretary closes the vote, once, and not before anyone has voted" {
  play(() => {
    show = open_for_votes()
    call = Server.closing.close(show.id)
    expect show.secretary.send(call) fails e and e.message.starts_with("Nobody has voted")
    show.ann.send(show.casting(["Boats", "Drums", "Hills"]))
    expect show.ann.send(call) fails e and e.kind is :forbidden
    expect show.overview().selection is none
    show.secretary.send(call)
    expect show.secretary.send(call) fails e and e.message == "The secretary has closed the vote."
  })
}

test "a ballot that races the close is either counted or refused" {
  play(() => {
    show = open_for_votes()
    show.ann.send(show.casting(["Hills", "Boats", "Drums"]))
    racers = [
      (copy show.bo, show.casting(["Hills", "Market", "Sea"])),
      (copy show.secretary, Server.closing.close(show.id)),
    ]
    simulate(only: [], () => {
      replies = tasks.map_index(2, i => racers[i].0.post_call(racers[i].1))
      if replies[0].status() == 200 {
        expect show.standings()[0] == "Hills first"
      } else {
        expect replies[0].contains("has closed the vote") and show.standings()[0] == "Sea first"
      }
    })
  })
}

test "a crash or a failing disk never leaves the vote half closed" {
  play(() => {
    show = open_for_votes()
    show.cast_all()
    _ = simulate(() => show.secretary.post_call(Server.closing.close(show.id)))
    after = show.overview()
    expect (after.stage is :closed) == (after.selection is not none) and after.ballot_count == 3
  })
}

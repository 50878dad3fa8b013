// Closing the vote, and the five ballots that it takes.
import tasks
import test_tabs { css }
import server/scenarios { becomes_true, kill, start }
import ./account { joined }
import ./examples { room_for_two, spring }
import ./helpers { set_up }
import ./main { play }
import ./people { id_of }
import ./voting

with scenarios

test "closing counts the ballots and fills the wall, and a restart changes nothing" {
  play(() => {
    show = set_up(spring, :closed)
    expected: List<Text> = [
      "Sea first", "Market reserve", "Boats first", "Hills first", "Drums reserve",
    ]
    expect show.standings() == expected
    kill()
    start([])
    expect show.standings() == expected
  })
}

test "only the secretary closes the vote, once, and not before anyone has voted" {
  play(() => {
    show = set_up(spring, :opened)
    call = show.closing_vote()
    expect show.secretary.send(call) fails e and e.message.contains("5 more are needed")
    show.ann.send(show.casting(["Boats", "Drums", "Hills"]))
    show.reach_quorum()
    expect show.ann.send(call) fails e and e.kind is :forbidden
    expect show.overview().selection is none
    show.secretary.send(call)
    expect show.secretary.send(call) fails e and e.message == "The secretary has closed the vote."
  })
}

test "a vote closes only once five different members have voted, even if one is disabled" {
  play(() => {
    show = set_up(room_for_two, :opened)
    sam = show.secretary
    for seen_revision in 0..5 {
      show.cy.send(show.casting(["Sea", "Hills"], seen_revision: seen_revision))
    }

    expect sam.send(show.closing_vote()) fails e and e.message.contains("4 more are needed")
    show.cast([:ann, :bo, :di])
    expect sam.send(show.closing_vote()) fails e and e.message.contains("1 more is needed")
    expect show.overview().stage is :voting
    expect show.bo.send(Server.voting.voters(show.id)) fails e and e.kind is :forbidden

    sam.send(Server.people.set_disabled(id_of(sam, "ann"), true))
    show.cast([:eve])
    expect show.bo.send(Server.closing.voter_names(show.id)) is none
    show.close()
    expect show.standings() == ["Market first", "Sea first", "Hills reserve"]
    expect show.bo.send(Server.closing.voter_names(show.id)) == ["ann", "bo", "cy", "di", "eve"]
  })
}

test "once withdrawals have left one painting, the vote closes on one ballot" {
  play(() => {
    show = set_up(room_for_two, :opened)
    sam = show.secretary
    show.cast([:cy])
    show.ann.send(show.withdrawing("Sea"))
    expect sam.send(show.closing_vote()) fails e and e.message.contains("4 more are needed")
    sam.send(show.withdrawing_for("Hills", "Sold"))
    show.close()
    expect show.standings() == ["Market first"]
    expect show.bo.send(Server.closing.workings(show.id)) is none
    expect show.bo.send(Server.closing.voter_names(show.id)) is none
  })
}

test "a ballot that races the close is either counted or refused" {
  play(() => {
    show = set_up(spring, :opened)
    show.ann.send(show.casting(["Hills", "Boats", "Drums"]))
    show.reach_quorum()
    racers = [
      (copy show.bo, show.casting(["Hills", "Market", "Sea"])),
      (copy show.secretary, show.closing_vote()),
    ]
    simulate(only: [], () => {
      replies = tasks.map_index(2, i => racers[i].0.post_call(racers[i].1))
      if replies[0].status() == 200 {
        expect show.standings()[0] == "Hills first"
      } else {
        expect replies[0].contains("has closed the vote") and show.standings()[0] == "Sea first"
      }
    })
  })
}

test "a close that races the fifth ballot either counts it or is refused" {
  play(() => {
    show = set_up(spring, :opened)
    show.cast_all()
    (di, ballot) = (joined("di"), show.casting(["Sea", "Market", "Boats", "Hills", "Drums"]))
    show.secretary.send(ballot)
    racers = [(di, ballot), (copy show.secretary, show.closing_vote())]
    simulate(only: [], () => {
      replies = tasks.map_index(2, i => racers[i].0.post_call(racers[i].1))
      expect replies[0].status() == 200 and show.overview().ballot_count == 5
      expect (show.overview().stage is :voting) == replies[1].contains("1 more is needed")
    })
  })
}

test "a crash or a failing disk never leaves the vote half closed" {
  play(() => {
    show = set_up(spring, :voted)
    _ = simulate(() => show.secretary.post_call(show.closing_vote()))
    after = show.overview()
    expect (after.stage is :closed) == (after.selection is not none) and after.ballot_count == 5
  })
}

// ## Through the page

test "the secretary closes the vote, and a member's page draws the wall to scale" with test_tabs {
  play(() => {
    show = set_up(spring, :opened)
    show.cast_all()
    (tab, desk) = (show.ann.open_tab(show.address()), show.secretary.open_tab(show.address()))
    expect desk.is_visible("It takes 5 ballots to close the vote, so 2 more are needed.")
    expect desk.is_disabled("Close the vote")
    expect tab.texts(css("#turnout")) == ["3 ballots are in. At least 5 are required."]
    show.reach_quorum()
    expect becomes_true(15s, () => not desk.has_text(css(".desk"), "needed"))
    desk.click("Close the vote")
    desk.click("Close and count")
    expect becomes_true(15s, () => tab.texts(css("#hung cite")) == ["Sea", "Boats", "Hills"])

    // 100 + 90 + 70 and two gaps of 10 leave 20 cm, which is 10 at each end.
    expect tab.texts(css(".stats dd")) == ["3 of 5", "3", "280 cm", "20 cm"]
    expect tab.texts(css("#hung .number")) == ["10–110 cm", "120–210 cm", "220–290 cm"]
    expect tab.count(css(".frame")) == 3 and tab.texts(css(".wall .place")) == ["1", "3", "4"]
    expect tab.count(css(`.frame[x="10"][width="100"]`)) == 1
    expect tab.count(css(`.frame[x="120"][width="90"]`)) == 1
    expect tab.count(css(`.frame[x="220"][width="70"]`)) == 1
    expect tab.count(css(`g[transform^="translate(120 "] > svg[width="90"]`)) == 1
    expect tab.texts(css("#reserves cite")) == ["Market", "Drums"]
    expect tab.texts(css("#reserves .place")) == ["2", "5"]

    tab.click("My ballot")
    expect tab.texts(css("#ballot cite")) == ["Boats", "Hills", "Drums"]
    expect not tab.is_visible("Cast my ballot")
  })
}

test "a member whose ballot arrives after the close is told so" with test_tabs {
  play(() => {
    show = set_up(spring, :opened)
    show.ann.send(show.casting(["Boats", "Drums", "Hills"]))
    show.reach_quorum()
    tab = show.bo.open_tab(show.address())
    tab.set_network(:late_request(2s))
    tab.click("Cast my ballot")
    show.close()
    expect becomes_true(10s, () => tab.has_text(css("body"), "The secretary has closed the vote."))
    expect show.overview().ballot_count == 5
  })
}

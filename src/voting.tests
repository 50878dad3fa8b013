// Opening the vote, and which ballots the server takes. ballot_page.tests has the page.
import server/scenarios { anonymous }
import ./account { joined }
import ./examples { spring }
import ./helpers { picture, set_up }
import ./main { play }
import ./paintings { Details }
import ./photos

with scenarios

test "only the secretary opens the vote, once, and with something to compare" {
  play(() => {
    show = set_up(spring, :planned)
    opening = Server.voting.open(show.id)
    _ = show.ann.send(show.entering("Sea", 80))
    expect show.secretary.send(opening) fails e and e.message.contains("at least two")
    _ = show.bo.send(show.entering("Boats", 80))
    expect show.ann.send(show.casting(["Boats"])) fails e and e.message.contains("hasn't opened")
    expect show.ann.send(opening) fails e and e.kind is :forbidden
    show.secretary.send(opening)
    expect show.secretary.send(opening) fails e and e.message.contains("Entries have closed")
  })
}

test "once the vote is open, no entry can be added, changed or removed" {
  play(() => {
    show = set_up(spring, :opened)
    sea = show.entry("Sea")
    narrower = calls.Edit.of(sea.details, Details { title: "Sea", width: 10 })
    for reply in [
      show.cy.post_call(show.entering("Late", 50)),
      show.ann.post_call(Server.paintings.change(sea.id, narrower)),
      show.ann.post_call(Server.paintings.remove(sea.id, Seen.of(sea.details))),
      show.ann.post_call(Server.photos.set(sea.id, picture())),
    ] {
      expect reply.contains("Entries have closed")
    }
  })
}

test "a ballot is refused if it has one's own work, a gap, a repeat or a stray" {
  play(() => {
    show = set_up(spring, :opened)
    for call in [
      show.casting(["Sea", "Boats", "Drums", "Hills"]),
      show.casting(["Sea", "Boats", "Drums"]),
      show.casting(["Boats", "Drums"]),
      show.casting(["Boats", "Drums", "Drums"]),
      show.casting(["Boats", "Drums", "Hills", "Hills"]),
      Server.voting.cast(show.id, ["a", "b", "c"], Seen.of(0)),
    ] {
      expect show.ann.send(call) fails e and e.message.starts_with("Rank each")
    }

    expect show.overview().ballot_count == 0
  })
}

test "a second ballot replaces the first, unless it comes from a page that's behind" {
  play(() => {
    show = set_up(spring, :opened)
    first = show.casting(["Boats", "Drums", "Hills"])
    show.ann.send(first)
    show.ann.send(show.casting(["Hills", "Drums", "Boats"], seen_revision: 1))
    expect show.ann.send(first) fails e and e.code == "changed_elsewhere"
    expect show.ann.send(Server.voting.my_ballot(show.id)).ranking[0] == show.entry("Hills").id
    expect show.overview().ballot_count == 1
  })
}

test "members who rank the same paintings each get their own ballot back, even after the close" {
  play(() => {
    (show, di) = (set_up(spring, :opened), joined("di"))
    asking = Server.voting.my_ballot(show.id)
    blank = show.secretary.send(asking)
    titles: [Str; 5] = ["Hills", "Sea", "Drums", "Market", "Boats"]
    ids = titles.map(title => show.entry(title).id)
    di.send(show.casting(titles))
    expect show.secretary.send(asking) == blank and blank.revision == 0

    show.secretary.send(show.casting(titles.reversed()))
    show.reach_quorum()
    show.close()
    expect di.send(asking) == BallotPaper { ranking: ids, revision: 1 }
    expect show.secretary.send(asking) == BallotPaper { ranking: ids.reversed(), revision: 1 }
    expect show.ann.send(asking).revision == 0
    expect anonymous().send(asking) fails e and e.kind is :signed_out
  })
}

test "members' ballots don't all start in the same order" {
  ids = List.filled_by(20, number => "painting {number}")
  expect starting_order("ann", ids) != starting_order("bo", ids)
}

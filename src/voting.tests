import server/scenarios
import ./helpers { open_for_entries, open_for_votes }
import ./main { play }
import ./paintings { Details }
import ./photos { picture }

with scenarios

test "only the secretary opens the vote, once, and with something to compare" {
  play(() => {
    show = open_for_entries()
    opening = Server.voting.open(show.id)
    _ = show.ann.send(show.entering("Sea", 80))
    expect show.secretary.send(opening) fails e and e.message.contains("at least two")
    _ = show.bo.send(show.entering("Boats", 80))
    expect show.ann.send(show.casting(["Boats"])) fails e and e.message.contains("hasn't opened")
    expect show.ann.send(opening) fails e and e.kind is :forbidden
    show.secretary.send(opening)
    expect show.secretary.send(opening) fails e and e.message.contains("Entries have closed")
  })
}

test "once the vote is open, no entry can be added, changed or removed" {
  play(() => {
    show = open_for_votes()
    sea = show.entry("Sea")
    narrower = calls.Edit.of(sea.details, Details { title: "Sea", width: 10 })
    for reply in [
      show.cy.post_call(show.entering("Late", 50)),
      show.ann.post_call(Server.paintings.change(sea.id, narrower)),
      show.ann.post_call(Server.paintings.remove(sea.id, Seen.of(sea.details))),
      show.ann.post_call(Server.photos.set(sea.id, picture())),
    ] {
      expect reply.contains("Entries have closed")
    }
  })
}

test "a ballot is refused if it has one's own work, a gap, a repeat or a stray" {
  play(() => {
    show = open_for_votes()
    for call in [
      show.casting(["Sea", "Boats", "Drums", "Hills"]),
      show.casting(["Sea", "Boats", "Drums"]),
      show.casting(["Boats", "Drums"]),
      show.casting(["Boats", "Drums", "Drums"]),
      show.casting(["Boats", "Drums", "Hills", "Hills"]),
      Server.voting.cast(show.id, ["a", "b", "c"], Seen.of(0)),
    ] {
      expect show.ann.send(call) fails e and e.message.starts_with("Rank each")
    }

    expect show.overview().ballot_count == 0
  })
}

test "a second ballot replaces the first, unless it comes from a page that's behind" {
  play(() => {
    show = open_for_votes()
    first = show.casting(["Boats", "Drums", "Hills"])
    show.ann.send(first)
    show.ann.send(show.casting(["Hills", "Drums", "Boats"], seen_revision: 1))
    expect show.ann.send(first) fails e and e.code == "changed_elsewhere"
    expect show.ann.send(Server.voting.my_ballot(show.id)).ranking[0] == show.entry("Hills").id
    expect show.overview().ballot_count == 1
  })
}

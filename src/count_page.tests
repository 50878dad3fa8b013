// What members see on the count's tab.
import calls { Edit }
import test_tabs { css }
import server/scenarios
import ./account { joined }
import ./examples { Example, room_for_two, spring }
import ./helpers { set_up }
import ./main { play }
import ./people { id_of }

with scenarios, test_tabs

test "the count lists the jury's whole order" {
  play(() => {
    show = set_up(spring, :opened)
    show.cast_all()
    for member in [copy show.secretary, joined("di")] {
      member.send(show.casting(["Sea", "Market", "Boats", "Hills", "Drums"]))
    }

    show.close()
    tab = show.cy.open_tab(show.address())
    tab.click("The count")
    expect tab.texts(css(".stats dd")) == ["5", "10", "0"] and tab.count(css("#skipped")) == 0
    expect tab.texts(css("#order tbody tr > *")).chunks(6).map(row => row.join(", ")) == [
      "Sea, ann, Hung as a first work, Main wall, 100, 1",
      "Market, ann, In reserve, , 60, 2",
      "Boats, bo, Hung as a first work, Main wall, 90, 3",
      "Hills, cy, Hung as a first work, Main wall, 70, 4",
      "Drums, bo, In reserve, , 50, 5",
    ]
  })
}

test "when five ballots form a circle, the count shows what was skipped" {
  play(() => {
    example = Example {
      plan: spring.plan,
      paintings: [("Sea", :ann, 100), ("Boats", :bo, 100), ("Hills", :cy, 100)],
      ballots: [
        (:cy, ["Sea", "Boats"]),
        (:ann, ["Boats", "Hills"]),
        (:bo, ["Hills", "Sea"]),
        (:di, ["Hills", "Boats", "Sea"]),
        (:eve, ["Sea", "Boats", "Hills"]),
      ],
    }

    show = set_up(example, :closed)
    expect show.standings() == ["Sea first", "Boats first", "Hills reserve"]

    tab = show.bo.open_tab("{show.address()}?tab=count")
    expect tab.texts(css(".stats dd")) == ["5", "2", "1"]
    expect tab.texts(css("#skipped tbody tr > *")) == ["Hills", "Sea"]
  })
}

test "members see a name for each ballot, in order whatever its case or accent" {
  play(() => {
    show = set_up(room_for_two, :voted)
    show.secretary.send(Server.people.set_disabled(id_of(show.secretary, "ann"), true))
    show.close()
    _ = show.bo.send(Server.account.rename(Edit.of("bo", "Zoé")))
    _ = show.cy.send(Server.account.rename(Edit.of("cy", "Élodie")))
    _ = show.member(:di).send(Server.account.rename(Edit.of("di", "eve")))
    tab = show.bo.open_tab("{show.address()}?tab=count")
    expect tab.texts(css("#voters li")) == ["ann", "Élodie", "eve", "eve", "Zoé"]
  })
}

// What withdrawals do. examples.tests gives the jury's order.
import tasks
import test_tabs { css }
import server/scenarios { becomes_true, kill, start }
import ./examples { Example, spring }
import ./helpers { set_up }
import ./main { play }
import ./voting

with scenarios

test "a withdrawal brings in reserves, and everyone's wall says so" with test_tabs {
  play(() => {
    show = set_up(spring, :closed)
    (ann, bo) = (show.ann.open_tab(show.address()), show.bo.open_tab(show.address()))
    ann.click("Paintings")
    ann.click("Withdraw Sea")
    ann.click("Withdraw it")
    expect ann.texts(css("#own .badge")) == ["Withdrawn"] and not ann.is_visible("Withdraw Sea")

    // 60 + 90 + 70 + 50 and three gaps fill the wall exactly.
    expect becomes_true(15s, () => bo.texts(css(".stats dd")) == ["4 of 4", "3", "300 cm", "0 cm"])
    expect bo.texts(css("#hung cite")) == ["Market", "Boats", "Hills", "Drums"]
    expect bo.texts(css("#hung .badge")) == ["Yours", "Yours", "Extra work"]
    expect bo.texts(css("#changes p")) == [
      "“Sea” was withdrawn, and left Main wall. “Market” came in on Main wall. “Drums” came in on Main wall.",
    ]
  })
}

test "the page explains a second work's giving way, and previews only what's hung" with test_tabs {
  play(() => {
    show = set_up(
      Example {
        plan: spring.plan,
        paintings: [
          ("Sea", :ann, 100), ("Market", :ann, 60), ("Boats", :bo, 100), ("Hills", :cy, 150),
        ],
      },
      :closed,
    )

    show.bo.send(show.withdrawing("Boats"))

    tab = show.ann.open_tab("/")
    expect tab.is_visible("4 entries") and tab.count(css(".preview .thumbnail")) == 2
    tab.click("Spring")
    expect tab.texts(css("#changes p")) == [
      "“Boats” was withdrawn, and left Main wall. “Hills” came in on Main wall. “Market” left Main wall, giving way to another member’s first work.",
    ]
    expect tab.texts(css("#reserves cite")) == ["Market"]
  })
}

test "a painter's own reserve comes before another's second work that's ranked higher" {
  play(() => {
    show = set_up(spring, :closed)
    show.bo.send(show.withdrawing("Boats"))
    kill()
    start([])
    expect show.standings()
      == ["Sea first", "Market reserve", "Boats withdrawn", "Hills first", "Drums first"]
  })
}

test "withdrawals take effect in the order that they were made, and each only once" {
  play(() => {
    show = set_up(spring, :closed)
    show.cy.send(show.withdrawing("Hills"))
    show.ann.send(show.withdrawing("Sea"))
    show.cy.send(show.withdrawing("Hills"))
    changes = show.overview().selection?.changes else panic("the vote is closed")
    expect changes.map(it => it.moves) == ["Market", "Drums"].map(title => List.filled(1, Move {
      painting_id: show.entry(title).id,
      from: none,
      to: 0,
    }))
  })
}

test "two painters can withdraw at once" {
  play(() => {
    show = set_up(spring, :closed)
    racers = [(copy show.ann, show.withdrawing("Sea")), (copy show.bo, show.withdrawing("Boats"))]
    simulate(only: [], () => {
      _ = tasks.map_index(2, i => racers[i].0.post_call(racers[i].1))
    })

    expect show.standings()
      == ["Sea withdrawn", "Market first", "Boats withdrawn", "Hills first", "Drums first"]
  })
}

test "if a painter and the secretary withdraw a painting at once, the first stands" {
  play(() => {
    show = set_up(spring, :closed)
    racers = [
      (copy show.ann, show.withdrawing("Sea")),
      (copy show.secretary, show.withdrawing_for("Sea", "Sold")),
    ]
    simulate(only: [], () => {
      seen = tasks.map_index(2, i => {
        expect racers[i].0.post_call(racers[i].1).status() == 200
        show.overview()
      })

      expect seen[0] == seen[1] and show.overview().selection?.changes.size == 1
    })
  })
}

test "a painting that's withdrawn during the vote isn't counted, and spoils no ballot" {
  play(() => {
    show = set_up(spring, :opened)
    show.bo.send(show.casting(["Hills", "Sea", "Market"]))
    show.ann.send(show.withdrawing("Sea"))
    show.cy.send(show.casting(["Market", "Sea", "Drums", "Boats"]))
    expect show.bo.send(Server.voting.my_ballot(show.id)).ranking.size == 2
    show.reach_quorum()
    show.close()
    expect show.standings() == ["Hills first", "Market first", "Drums first", "Boats extra"]
  })
}

test "only its painter can withdraw a painting without a reason" {
  play(() => {
    show = set_up(spring, :closed)
    for other in [copy show.bo, copy show.secretary] {
      expect other.send(show.withdrawing("Sea")) fails e
        and e.message == "That isn't your painting."
    }
  })
}

test "a painting can't be withdrawn while it can still be removed" {
  play(() => {
    show = set_up(spring, :planned)
    _ = show.ann.send(show.entering("Sea", 80))
    expect show.ann.send(show.withdrawing("Sea")) fails e and e.message.contains("just remove")
  })
}

// One small exhibition, which the owner worked out by hand. Its wall is 200 cm, with no gap. Ann
// enters Sea, Bo Hills and Cy Market, each 100 cm wide. Di, Eve and the secretary Sam enter
// nothing.
import test_tabs { css }
import server/scenarios { TestClient }
import ../share/measures { Wall }
import ./account { joined }
import ./exhibitions { Plan }
import ./helpers { Show }
import ./main { play }
import ./people { invited }
import ./voting

with scenarios

data Jury { show: Show, di: TestClient, eve: TestClient, ann_id: Text }

fn entered() -> Jury {
  ((secretary, _), (ann, ann_id)) = (invited("sam", :secretary), invited("ann"))
  wall = Wall { width: 200, gap: 0 }
  id = secretary.send(Server.exhibitions.create(Plan { title: "Small", wall }))
  show = Show { id, secretary, ann, bo: joined("bo"), cy: joined("cy"), wall }
  _ = show.ann.send(show.entering("Sea", 100))
  _ = show.bo.send(show.entering("Hills", 100))
  _ = show.cy.send(show.entering("Market", 100))
  Jury { show, di: joined("di"), eve: joined("eve"), ann_id }
}

fn opened() -> Jury {
  jury = entered()
  jury.show.secretary.send(Server.voting.open(jury.show.id))
  jury
}

type Voter = cy | ann | bo | di | eve

fn Jury.cast(self, voters: [Voter]) {
  for voter in voters {
    match voter {
      :cy => @show.cy.send(@show.casting(["Sea", "Hills"]))
      :ann => @show.ann.send(@show.casting(["Market", "Hills"]))
      :bo => @show.bo.send(@show.casting(["Market", "Sea"]))
      :di => @di.send(@show.casting(["Market", "Sea", "Hills"]))
      :eve => @eve.send(@show.casting(["Market", "Sea", "Hills"]))
    }
  }
}

test "a vote closes only once five different members have voted, even if one is disabled" {
  play(() => {
    jury = opened()
    (show, sam) = (jury.show, jury.show.secretary)
    for seen_revision in 0..5 {
      show.cy.send(show.casting(["Sea", "Hills"], seen_revision: seen_revision))
    }

    expect sam.send(show.closing_vote()) fails e and e.message.contains("4 more are needed")
    jury.cast([:ann, :bo, :di])
    expect sam.send(show.closing_vote()) fails e and e.message.contains("1 more is needed")
    expect show.overview().stage is :voting
    expect show.bo.send(Server.voting.voters(show.id)) fails e and e.kind is :forbidden

    sam.send(Server.people.set_disabled(jury.ann_id, true))
    jury.cast([:eve])
    sam.send(show.closing_vote())
    expect show.standings() == ["Market first", "Sea first", "Hills reserve"]
  })
}

fn closed_without_ann() -> Jury {
  jury = opened()
  jury.cast(Voter.all)
  jury.show.secretary.send(Server.people.set_disabled(jury.ann_id, true))
  jury.show.secretary.send(jury.show.closing_vote())
  jury
}

test "the secretary withdraws an absent painter's work, and the reserve comes in" with test_tabs {
  play(() => {
    show = closed_without_ann().show
    desk = show.secretary.open_tab("{show.address()}?tab=paintings")
    desk.click("Withdraw Sea")
    desk.type("Reason", "Never delivered")
    desk.click("Withdraw it")
    expect show.standings() == ["Market first", "Sea withdrawn", "Hills first"]
  })
}

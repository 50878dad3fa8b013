import calls { Edit, Seen }
import json
import test_tabs { css }
import server/scenarios { TestClient, becomes_true, kill, start }
import ./account { joined }
import ./examples { room_for_two }
import ./exhibitions { Plan }
import ./helpers { Show, set_up }
import ./main { play }
import ./paintings { Details, Notice }
import ./people { id_of }
import ./voting
import ./closing

with scenarios

fn closed_without_ann() -> Show {
  show = set_up(room_for_two, :voted)
  show.secretary.send(Server.people.set_disabled(id_of(show.secretary, "ann"), true))
  show.close()
  show
}

test "a vote closes only once five different members have voted, even if one is disabled" {
  play(() => {
    show = set_up(room_for_two, :opened)
    sam = show.secretary
    for seen_revision in 0..5 {
      show.cy.send(show.casting(["Sea", "Hills"], seen_revision: seen_revision))
    }

    expect sam.send(show.closing_vote()) fails e and e.message.contains("4 more are needed")
    show.cast([:ann, :bo, :di])
    expect sam.send(show.closing_vote()) fails e and e.message.contains("1 more is needed")
    expect show.overview().stage is :voting
    expect show.bo.send(Server.voting.voters(show.id)) fails e and e.kind is :forbidden

    sam.send(Server.people.set_disabled(id_of(sam, "ann"), true))
    show.cast([:eve])
    expect show.bo.send(Server.closing.voter_names(show.id)) is none
    show.close()
    expect show.standings() == ["Market first", "Sea first", "Hills reserve"]
    expect show.bo.send(Server.closing.voter_names(show.id)) == ["ann", "bo", "cy", "di", "eve"]
  })
}

test "members see a name for each ballot, in order whatever its case or accent" with test_tabs {
  play(() => {
    show = closed_without_ann()
    _ = show.bo.send(Server.account.rename(Edit.of("bo", "Zoé")))
    _ = show.cy.send(Server.account.rename(Edit.of("cy", "Élodie")))
    _ = show.member(:di).send(Server.account.rename(Edit.of("di", "eve")))
    tab = show.bo.open_tab("{show.address()}?tab=count")
    expect tab.texts(css("#voters li")) == ["ann", "Élodie", "eve", "eve", "Zoé"]
  })
}

test "the secretary withdraws an absent painter's work, and the reserve comes in" with test_tabs {
  play(() => {
    show = closed_without_ann()
    (desk, di) =
      (show.secretary.open_tab(show.address()), show.member(:di).open_tab(show.address()))
    desk.click("Paintings")
    desk.click("Withdraw Sea")
    desk.type("Reason", "   ")
    desk.click("Withdraw it")
    expect desk.is_visible("Give a reason of up to 200 characters.")
    desk.type("Reason", "Never delivered")
    desk.click("Withdraw it")
    expect show.standings() == ["Market first", "Sea withdrawn", "Hills first"]
    expect not desk.is_visible("Withdraw Sea") and desk.count(css("dialog")) == 0

    notice = "Withdrawn by sam, as secretary: “Never delivered”"
    expect becomes_true(15s, () => di.texts(css("#hung cite")) == ["Market", "Hills"])
    expect di.texts(css("#changes p"))
      == ["“Sea” was withdrawn, and left Main wall. “Hills” came in on Main wall.", notice]
    expect di.count(css("#earlier-changes")) == 0
    di.click("Paintings")
    expect di.texts(css(".withdrawn > p")) == [notice] and not di.is_visible("Withdraw Hills")
  })
}

test "only a secretary withdraws another's painting, with a reason, and the first reason stands" {
  play(() => {
    show = closed_without_ann()
    sam = show.secretary
    (sea, path) = (show.entry("Sea").id, "/_calls/paintings/withdraw_as_secretary")
    expect show.bo.send(show.withdrawing_for("Sea", "Mine now")) fails e and e.kind is :forbidden
    expect sam.send(show.withdrawing("Sea")) fails e and e.kind is :forbidden
    expect sam.post(path, json.fill(`{"id": ?}`, sea)).status() == 400
    for reason in [Text(""), Text("   "), "é".repeat(201)] {
      expect sam.post(path, json.fill(`{"id": ?, "reason": ?}`, sea, reason))
        .contains("Give a reason")
    }

    expect not show.entry("Sea").is_withdrawn
    sam.send(show.withdrawing_for("Sea", "Never delivered"))
    expect show.standings() == ["Market first", "Sea withdrawn", "Hills first"]
    seen = show.member(:di).send(Server.exhibitions.one(show.id))
    expect seen.entries.map(it => it.notice)
      == [some(Notice { secretary: "sam", reason: "Never delivered" }), none, none]

    sam.send(show.withdrawing_for("Sea", "Sold"))
    kill()
    start([])
    expect show.member(:di).send(Server.exhibitions.one(show.id)) == seen
  })
}

test "the secretary can't touch an entry before the vote, and then withdraws it from the count" {
  play(() => {
    show = set_up(room_for_two, :entered)
    (sam, sea) = (show.secretary, show.entry("Sea"))
    narrower = Edit.of(sea.details, Details { title: "Sea", width: 10 })
    expect sam.send(show.withdrawing_for("Sea", "Early")) fails e
      and e.message.contains("still open")
    expect sam.send(Server.paintings.change(sea.id, narrower)) fails e and e.kind is :forbidden
    expect sam.send(Server.paintings.remove(sea.id, Seen.of(sea.details))) fails e
      and e.kind is :forbidden

    show.open()
    show.cast_all()
    sam.send(show.withdrawing_for("Market", "Damaged"))
    show.close()
    expect show.overview().ballot_count == 5 and show.standings() == ["Sea first", "Hills first"]
  })
}

test "once withdrawals have left one painting, the vote closes on one ballot" {
  play(() => {
    show = set_up(room_for_two, :opened)
    sam = show.secretary
    show.cast([:cy])
    show.ann.send(show.withdrawing("Sea"))
    expect sam.send(show.closing_vote()) fails e and e.message.contains("4 more are needed")
    sam.send(show.withdrawing_for("Hills", "Sold"))
    show.close()
    expect show.standings() == ["Market first"]
    expect show.bo.send(Server.closing.workings(show.id)) is none
    expect show.bo.send(Server.closing.voter_names(show.id)) is none
  })
}

test "a reason can have 200 characters, and a second withdrawal leaves the first as it was" {
  play(() => {
    (show, longest) = (set_up(room_for_two, :opened), "é".repeat(200))
    show.ann.send(show.withdrawing("Sea"))
    show.secretary.send(show.withdrawing_for("Sea", "Sold"))
    show.secretary.send(show.withdrawing_for("Hills", longest))
    show.bo.send(show.withdrawing("Hills"))
    expect show.entry("Sea").notice is none and show.entry("Hills").notice?.reason == longest
  })
}

test "members see what the secretary withdrew during the vote, then and on the wall"
    with test_tabs {
  play(() => {
    show = set_up(room_for_two, :entered)
    desk = show.secretary.open_tab(show.address())
    expect desk.is_visible("Market") and not desk.is_visible("Withdraw Market")
    show.open()
    show.cast_all()
    show.secretary.send(show.withdrawing_for("Market", "Damaged"))
    notice = "Withdrawn by sam, as secretary: “Damaged”"
    expect show.cy.open_tab("{show.address()}?tab=paintings").texts(css("#own .withdrawn > p"))
      == [notice]

    show.ann.send(show.withdrawing("Sea"))
    show.close()
    expect show.bo.open_tab(show.address()).texts(css("#earlier-changes p"))
      == ["“Market” was left out of the count.", notice]
  })
}

test "a secretary withdraws their own painting without a reason" with test_tabs {
  play(() => {
    show = set_up(room_for_two, :entered)
    _ = show.secretary.send(show.entering("Drums", 50))
    show.open()
    desk = show.secretary.open_tab("{show.address()}?tab=paintings")
    desk.click("Withdraw Drums")
    desk.click("Withdraw it")
    expect show.entry("Drums").is_withdrawn and show.entry("Drums").notice is none
  })
}

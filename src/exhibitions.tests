import test_tabs { css }
import server/scenarios { anonymous, wait }
import ../share/measures { one_wall }
import ./account { joined, signed_in }
import ./examples { spring }
import ./helpers { set_up }
import ./main { play }

test "the secretary plans an exhibition, and members see it" with scenarios, test_tabs {
  play(() => {
    tab = signed_in("admin").open_tab("/")
    expect tab.is_visible("No exhibitions yet")
    tab.click("Plan an exhibition")
    tab.type("Title", "Kanaval")
    tab.type("Width (cm) of wall 1", "0")
    tab.click("Open for entries")
    expect tab.is_visible("Enter whole centimeters, from 1 to 100,000.")
    tab.type("Width (cm) of wall 1", "640")
    tab.click("Open for entries")

    home = joined("ann").open_tab("/")
    expect home.texts(css(".exhibition h2")) == ["Kanaval"]
    expect home.has_text(css(".exhibition"), "Main wall: 640 cm")
    expect not home.is_visible("Plan an exhibition")
  })
}

test "a member can't plan an exhibition, and a visitor can't see one" with scenarios {
  play(() => {
    expect joined("ann").send(Server.exhibitions.create(spring.plan)) fails e
      and e.kind is :forbidden
    expect anonymous().send(Server.exhibitions.list()) fails e and e.kind is :signed_out
  })
}

test "an opening day can't have passed, by the date in Haiti" with scenarios {
  play(() => {
    secretary = signed_in("admin")
    plan = Plan { ..spring.plan, opening_day: time.Date.parse("2027-03-01") }
    wait(17h)  // It's now March 2 in UTC, but still the evening of March 1 in Haiti.
    _ = secretary.send(Server.exhibitions.create(plan))
    wait(4h)
    expect secretary.send(Server.exhibitions.create(plan)) fails e
      and e.message == "That day has already passed."
  })
}

test "the secretary corrects a plan, and deletes one that nobody has entered"
    with scenarios, test_tabs {
  play(() => {
    show = set_up(spring, :planned)
    tab = show.secretary.open_tab(show.address())
    tab.click("Edit the plan")
    tab.type("Gap between works (cm)", "25")
    tab.click("Save")
    expect tab.texts(css(".facts li"))
      == ["Main wall: 300 cm", "25 cm between works", "Up to 2 entries each"]
    expect not show.ann.open_tab("{show.address()}/plan").is_visible("Save")

    tab.click("Edit the plan")
    tab.click("Delete")
    tab.click("Delete it")
    expect tab.is_visible("No exhibitions yet")
  })
}

test "only the secretary changes a plan, and never so as to strand an entry" with scenarios {
  play(() => {
    show = set_up(spring, :planned)
    for title in ["Sea", "Market"] { _ = show.ann.send(show.entering(title, 100)) }
    narrower = Edit.of(spring.plan, Plan { ..spring.plan, layout: one_wall(99) })
    stricter = Edit.of(spring.plan, Plan { ..spring.plan, entry_limit: 1 })
    for (plan, reason) in [
      (narrower, "wider than every wall"),
      (stricter, "already entered more"),
    ] {
      call = Server.exhibitions.change(show.id, plan)
      expect show.secretary.send(call) fails e and e.message.contains(reason)
      expect show.ann.send(call) fails e and e.kind is :forbidden
    }

    deleting = Server.exhibitions.delete(show.id, Seen.of(spring.plan))
    expect show.secretary.send(deleting) fails e and e.message.contains("can't be deleted")
    expect show.ann.send(deleting) fails e and e.kind is :forbidden
  })
}

test "a wall can be as narrow as the widest entry that hasn't been withdrawn" with scenarios {
  play(() => {
    show = set_up(spring, :opened)
    narrower = Edit.of(spring.plan, Plan { ..spring.plan, layout: one_wall(90) })
    call = Server.exhibitions.change(show.id, narrower)
    expect show.secretary.send(call) fails e and e.message.starts_with("“Sea” is entered")
    show.ann.send(show.withdrawing("Sea"))
    expect show.secretary.send(call).layout == one_wall(90)
  })
}

import test_tabs { css }
import server/scenarios { anonymous, wait }
import ./account { joined, signed_in }
import ./helpers { spring }
import ./main { play }

test "the secretary plans an exhibition, and members see it" with scenarios, test_tabs {
  play(() => {
    tab = signed_in("admin").open_tab("/")
    expect tab.is_visible("No exhibitions yet")
    tab.click("Plan an exhibition")
    tab.type("Title", "Kanaval")
    tab.type("Wall width (cm)", "0")
    tab.click("Open for entries")
    expect tab.is_visible("Enter whole centimeters, from 1 to 100,000.")
    tab.type("Wall width (cm)", "640")
    tab.click("Open for entries")

    home = joined("ann").open_tab("/")
    expect home.texts(css(".exhibition h2")) == ["Kanaval"]
    expect home.has_text(css(".exhibition"), "640 cm of wall")
    expect not home.is_visible("Plan an exhibition")
  })
}

test "a member can't plan an exhibition, and a visitor can't see one" with scenarios {
  play(() => {
    expect joined("ann").send(Server.exhibitions.create(spring)) fails e and e.kind is :forbidden
    expect anonymous().send(Server.exhibitions.list()) fails e and e.kind is :signed_out
  })
}

test "an opening day can't have passed, by the date in Haiti" with scenarios {
  play(() => {
    secretary = signed_in("admin")
    plan = Plan { ..spring, opening_day: time.Date.parse("2027-03-01") }
    wait(17h)  // It's now March 2 in UTC, but still the evening of March 1 in Haiti.
    _ = secretary.send(Server.exhibitions.create(plan))
    wait(4h)
    expect secretary.send(Server.exhibitions.create(plan)) fails e
      and e.message == "That day has already passed."
  })
}

import tasks
import test_tabs { css }
import server/scenarios { becomes_true, kill, move_clock, start, wait }
import ./examples { Example, plan_with, spring }
import ./helpers { hanging_lists, set_up }
import ./main { play }
import ./closing

with scenarios

test "a member who sends five entries at once gets only the two that are allowed" {
  play(() => {
    show = set_up(spring, :planned)
    simulate(only: [], () => {
      replies = tasks.map_index(5, i => show.ann.post_call(show.entering("No. {i}", 50)))
      expect replies.count(reply => reply.status() == 200) == 2
      expect replies.count(reply => reply.contains("as many paintings as")) == 3
    })

    _ = show.bo.send(show.entering("Boats", 50))
    expect show.overview().entries.map(entry => entry.painter) == ["ann", "ann", "bo"]
  })
}

test "a painting can be as wide as the wall, but can't be entered or made wider" {
  play(() => {
    show = set_up(spring, :planned)
    expect show.ann.send(show.entering("Sea", 301)) fails e and e.message.contains("wider than")
    id = show.ann.send(show.entering("Sea", 300))
    wider = Edit.of(show.entry("Sea").details, Details { title: "Sea", width: 301 })
    expect show.ann.send(Server.paintings.change(id, wider)) fails e
      and e.message.contains("wider than")
  })
}

test "not even the secretary can change or remove someone else's painting" {
  play(() => {
    show = set_up(spring, :planned)
    id = show.ann.send(show.entering("Sea", 80))
    seen = show.entry("Sea").details
    for other in [copy show.bo, copy show.secretary] {
      change = Edit.of(seen, Details { ..seen, width: 200 })
      expect other.send(Server.paintings.change(id, change)) fails e and e.kind is :forbidden
      expect other.send(Server.paintings.remove(id, Seen.of(seen))) fails e and e.kind is :forbidden
    }
  })
}

test "a painting is entered once, even if it's sent again after the server is killed" {
  play(() => {
    show = set_up(spring, :planned)
    same_call = show.ann.with_header("idempotency-key", "k1")
    _ = same_call.send(show.entering("Sea", 80))
    kill()
    start([])
    _ = same_call.send(show.entering("Sea", 80))
    expect show.overview().entries.size == 1
  })
}

test "the order of entry, which settles ties, survives a clock that's set back" {
  play(() => {
    show = set_up(spring, :planned)
    _ = show.ann.send(show.entering("Sea", 80))
    kill()
    move_clock(-2h)
    start([])
    _ = show.bo.send(show.entering("Boats", 80))
    expect show.overview().entries.map(entry => entry.details.title) == ["Sea", "Boats"]
  })
}

// README.md warns of this.
test "a changed entry keeps its turn, and so wins a tie" with test_tabs {
  play(() => {
    example = Example {
      plan: plan_with([("Front", 105)], 10),
      paintings: [("Sketch", :ann, 20), ("Hills", :bo, 100)],
      ballots: [(:ann, ["Hills"])],
      secretary: :sam,
    }

    show = set_up(example, :entered)
    sketch = show.entry("Sketch")
    sea = Edit.of(sketch.details, Details { title: "Sea", width: 100 })
    _ = show.ann.send(Server.paintings.change(sketch.id, sea))
    show.open()
    show.cast_all()
    show.reach_quorum()  // Two judges rank Sea first, and two Hills.
    show.close()

    expect show.bo.send(Server.closing.workings(show.id))?.locked_count == 0
    tab = show.bo.open_tab(show.address())
    expect hanging_lists(tab) == ["Front: Sea 2–102 cm"]
      and tab.texts(css("#reserves cite")) == ["Hills"]
    expect tab.texts(css(".one-wall hgroup p")) == ["100 cm of 105 cm used, 5 cm left over"]
  })
}

// ## Through the page

test "a member enters, corrects and removes a painting, as another watches" with test_tabs {
  play(() => {
    show = set_up(spring, :planned)
    _ = show.bo.send(show.entering("Boats", 50))
    (ann, bo) = (show.ann.open_tab("/"), show.bo.open_tab(show.address()))
    ann.click("Spring")
    ann.click("Enter a painting")
    ann.type("Title", "Sea")
    ann.type("Width (cm)", "800")
    ann.click("Enter it")
    expect ann.is_visible("That's wider than the widest wall.") and ann.value("Title") == "Sea"
    ann.type("Width (cm)", "80")
    ann.click("Enter it")
    expect ann.texts(css("#own small")) == ["No. 2 · 80 cm wide", "You can enter 1 more"]

    ann.click("Edit Sea")
    ann.type("Height (cm, optional)", "60")
    ann.click("Save")
    expect becomes_true(15s, () => bo.texts(css("#others small")) == ["No. 2 · 80 × 60 cm"])
    expect bo.texts(css("#others .caption p")) == ["ann"] and not bo.is_visible("Edit Sea")

    ann.click("Remove Sea")
    ann.click("Remove")
    expect ann.texts(css(".painting h3")) == ["Boats"]
  })
}

test "a lost reply enters one painting, and the next form is blank" with test_tabs {
  play(() => {
    show = set_up(spring, :planned)
    tab = show.ann.open_tab(show.address())
    tab.click("Enter a painting")
    tab.type("Title", "Sea")
    tab.type("Width (cm)", "80")
    tab.set_network(:lost_reply(1))
    tab.click("Enter it")
    wait(45s)
    expect tab.texts(css("#own h3")) == ["Sea"]
    tab.click("Enter a painting")
    expect tab.value("Title") == ""
  })
}

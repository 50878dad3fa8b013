// The secretary's list of walls, in the form for a plan.
import test_tabs { BrowserTab, css, open_blank_tab }
import server/scenarios { becomes_true, wait }
import ./account { signed_in }
import ./examples { three_walls }
import ./helpers { Show, set_up }
import ./main { play }
import ./people { invited }

with scenarios, test_tabs

fn saved_walls(show: Show) -> Text {
  show.overview().plan.layout.walls.map(wall => "{wall.name} {wall.width}").join(", ")
}

fn fill_in(tab: BrowserTab, number: Int, name: Str, width: Str) {
  tab.type("Name of wall {number}", name)
  tab.type("Width (cm) of wall {number}", width)
}

fn move_up(tab: BrowserTab, number: Int, places: Int = 1) {
  tab.click("Move wall {number}")
  for _ in 0..places { tab.press("up") }
  tab.press("enter")
}

test "a new plan starts with one wall, and takes up to twelve" {
  play(() => {
    tab = signed_in("admin").open_tab("/new-exhibition")
    expect tab.value("Name of wall 1") == "Main wall" and tab.is_disabled("Remove wall 1")
    tab.type("Title", "Kanaval")
    for _ in 1..12 { tab.click("Add a wall") }
    expect tab.is_disabled("Add a wall")
    for number in 1..=12 { fill_in(tab, number, "Bay {number}", "{100 + number}") }
    tab.click("Open for entries")
    expect tab.texts(css(".facts li"))[..12]
      == List.filled_by(12, at => "Bay {at + 1}: {101 + at} cm")
  })
}

test "the secretary adds, removes, renames, resizes and reorders walls" {
  play(() => {
    show = set_up(three_walls, :planned)
    tab = show.secretary.open_tab("{show.address()}/plan")
    tab.click("Add a wall")
    fill_in(tab, 4, "Stairs", "80")
    move_up(tab, 4, places: 3)
    tab.click("Remove wall 3")
    fill_in(tab, 3, "Garden", "165")
    tab.click("Save")
    expect saved_walls(show) == "Stairs 80, Front 200, Garden 165"

    tab.click("Edit the plan")
    move_up(tab, 2)
    tab.click("Save")
    expect saved_walls(show) == "Front 200, Stairs 80, Garden 165"
  })
}

test "a name that's refused is explained beside its wall, and what was typed stays" {
  play(() => {
    show = set_up(three_walls, :planned)
    tab = show.secretary.open_tab("{show.address()}/plan")
    for (name, reason) in [
      ("  ", "Enter a name of up to 40 characters."),
      ("front", "Another wall has that name."),
    ] {
      fill_in(tab, 3, name, "170")
      tab.click("Save")
      expect tab.texts(css("#walls li:nth-child(3) .field-error")) == [reason]
    }

    expect tab.value("Width (cm) of wall 3") == "170"
    expect saved_walls(show) == "Front 200, Door 100, Back 160"
  })
}

test "one secretary's change to a wall follows it when another reorders the list" {
  play(() => {
    show = set_up(three_walls, :planned)
    tab = invited("sam", :secretary).0.open_tab("{show.address()}/plan")
    tab.type("Width (cm) of wall 1", "210")
    _ = show.secretary.send(show.replanning(layout => layout.walls.swap(0, 2)))
    expect becomes_true(15s, () => tab.value("Name of wall 1") == "Back")

    // The first press only points out what has changed.
    for _ in 0..2 { tab.click("Save") }
    expect saved_walls(show) == "Back 160, Door 100, Front 210"
  })
}

test "a close is refused if another secretary swaps two walls while its dialog is open" {
  play(() => {
    show = set_up(three_walls, :voted)
    desk = invited("sam", :secretary).0.open_tab(show.address())
    desk.click("Close the vote")
    expect desk.has_text(css("dialog"), "Front (200 cm), Door (100 cm), Back (160 cm)")
    _ = show.secretary.send(show.replanning(layout => layout.walls.swap(0, 2)))

    // The page may or may not have heard of the change.
    wait(each(0s, 15s))
    desk.click("Close and count")
    expect show.overview().stage is :voting and desk.has_text(css("body"), "changed")

    desk.click("Close the vote")
    expect desk.has_text(css("dialog"), "Back (160 cm), Door (100 cm), Front (200 cm)")
    desk.click("Close and count")
    expect show.overview().stage is :closed
  })
}

test "once the vote closes, the form drops unsaved changes to the walls, and saves the title" {
  play(() => {
    show = set_up(three_walls, :voted)
    tab = invited("sam", :secretary).0.open_tab("{show.address()}/plan")
    tab.click("Add a wall")
    tab.type("Name of wall 1", "Porch")
    show.close()
    expect becomes_true(15s, () => not tab.is_visible("Add a wall"))
    expect tab.value("Name of wall 1") == "Front" and tab.count(css("#walls button")) == 0
    expect tab.count(css("#walls input:disabled")) == 6
      and tab.is_disabled("Gap between works (cm)")

    // Without a click, keys are ignored for a moment after the field that had the focus has gone.
    tab.click("Title")
    tab.type("Title", "Prentan")
    tab.click("Save")
    expect show.overview().plan.title == "Prentan"
  })
}

test "on a phone, the walls' fields and buttons are large enough, and a finger can move a wall" {
  play(() => {
    show = set_up(three_walls, :planned)
    show.secretary.open_tab("/", browser: "phone").close()
    tab = open_blank_tab(browser: "phone")
    tab.add_touch_screen()
    tab.visit("{show.address()}/plan")
    tab.resize(360, 1400)
    expect not tab.overflows_horizontally(css("html"))
    expect tab.bounding_box("Name of wall 1").width >= 200.0
    for target in ["Move wall 1", "Remove wall 1", "Width (cm) of wall 1", "Add a wall"] {
      box = tab.bounding_box(target)
      expect box.width >= 40.0 and box.height >= 40.0
    }

    tab.tap("Move wall 3")
    tab.tap("Move wall 1")
    tab.tap("Save")
    expect saved_walls(show) == "Back 160, Front 200, Door 100"
  })
}

// Opens the data that four earlier releases saved. Each store is a folder in golden/.
import test_tabs { css }
import time
import server/scenarios { TestClient, anonymous, becomes_true, checkpoint }
import ../share/measures { Layout, Wall }
import ./account { mailed_code, signed_in }
import ./closing
import ./exhibitions
import ./helpers { Show, hanging_lists, plain_jpeg }
import ./main { play_with_files }
import ./reset
import ./voting

with scenarios

const golden = embed "golden/"

// Starts the server with that store as its data.
fn play_on(store: Str, scene: fn()) {
  files = golden.filter_map(((path, bytes)) => ("data/{try path.strip_prefix("{store}/")}", bytes))
  play_with_files(files.map(((path, bytes)) => (path[..], bytes)), scene)
}

// The scene gets the store's exhibition that has this title.
fn play_in(store: Str, title: Str, scene: fn(Show)) {
  play_on(store, () => {
    (secretary, ann, bo, cy) = (back_in("sam"), back_in("ann"), back_in("bo"), back_in("cy"))
    shows = secretary.send(Server.exhibitions.list())
    saved = shows.first_where(it => it.plan.title == title) else panic("it isn't in the old store")
    scene(Show { id: saved.id, secretary, ann, bo, cy, layout: saved.plan.layout })
  })
}

// A scene can't check a real server's password hashes, so each member chooses their password again.
fn back_in(name: Str) -> TestClient {
  since = checkpoint()
  anonymous().send(Server.reset.send_link("{name}@example.com"))
  anonymous().send(Server.reset.set_password(mailed_code(name, since), "a-password"))
  signed_in(name)
}

// ## Any number of ballots
// golden/old_store was saved by the last release that closed a vote on any number of ballots. Its
// members are Ann, Bo, Cy, Di, Eve and the secretary Sam. Each of its exhibitions has 200 cm with
// no gaps, and Ann's Sea, Bo's Hills and Cy's Market, entered in that order and each 100 cm wide.

// Cy ranked Sea above Hills, the vote closed, and Ann withdrew Sea.
test "a vote that an older release closed on one ballot keeps its order and its wall"
    with test_tabs {
  play_in("old_store", "One ballot", show => {
    expect show.standings() == ["Sea withdrawn", "Hills first", "Market first"]
    expect show.entry("Sea").is_withdrawn and show.entry("Sea").notice is none
    expect show.bo.send(Server.closing.workings(show.id)) is none
    expect show.bo.send(Server.closing.voter_names(show.id)) is none

    tab = show.bo.open_tab(show.address())
    expect tab.texts(css("#changes p"))
      == ["“Sea” was withdrawn, and left Main wall. “Market” came in on Main wall."]
    tab.click("Paintings")
    expect tab.texts(css(".withdrawn h3")) == ["Sea"] and tab.count(css(".withdrawal-notice")) == 0
  })
}

// Only Bo has ranked both Market and Sea, so "a majority preferred Market over Sea" is his ballot.
test "the count doesn't report what one member alone preferred" with test_tabs {
  play_in("old_store", "Three in a circle", show => {
    tab = show.ann.open_tab("{show.address()}?tab=count")
    expect tab.count(css("#order tbody tr")) == 3 and tab.count(css("#skipped")) == 0
    expect tab.count(css("#voters")) == 0
    expect tab.texts(css(".stats dd")) == ["3"] and tab.has_text(css("main"), "are kept back")
    tab.click("My ballot")
    expect tab.has_text(css("aside"), "the result itself may give yours away")
  })
}

test "a vote that an older release left open on one ballot needs five" {
  play_in("old_store", "Still open", show => {
    expect show.secretary.send(show.closing_vote()) fails e and e.message.contains("4 more")
    _ = back_in("admin")  // who invites the judges
    show.reach_quorum()
    show.close()
    expect show.standings() == ["Sea first", "Hills first", "Market reserve"]
  })
}

// ## One wall
// golden/one_wall_store was saved by the last release whose exhibitions had just one wall. Each of
// them has 200 cm, and Ann's Sea of 150, Bo's Hills of 50, Cy's Boats of 200 and Di's Rain of 100.

// It has no gap. Five judges ranked them as entered. Then Ann withdrew Sea, and Sam withdrew Hills.
test "a vote that closed on one wall keeps its order, its hanging and its changes" with test_tabs {
  play_in("one_wall_store", "Two withdrawals", show => {
    expect show.layout == Layout { walls: [Wall { id: 0, name: "Main wall", width: 200 }], gap: 0 }
    expect show.standings() == ["Sea withdrawn", "Hills withdrawn", "Boats reserve", "Rain first"]
    tab = show.bo.open_tab(show.address())
    expect tab.texts(css("#hung h2")) == ["Main wall"]
    expect tab.texts(css("#hung .number")) == ["50–150 cm"]
    expect tab.texts(css("#reserves cite")) == ["Boats"]
    expect tab.texts(css("#changes p")) == [
      "“Hills” was withdrawn, and left Main wall.",
      "Withdrawn by sam, as secretary: “Sold”",
      "“Sea” was withdrawn, and left Main wall. “Rain” came in on Main wall.",
    ]
  })
}

// It has a gap of 5. Five judges ranked them the other way round.
test "a vote that was left open on one wall keeps its plan and its ballots, and can gain a wall" {
  play_in("one_wall_store", "Five ballots in", show => {
    plan = show.overview().plan
    expect plan.note == "Bring your own hooks." and plan.entry_limit == 2 and plan.layout.gap == 5
    expect plan.opening_day == time.Date.parse("2028-01-01")
    expect back_in("judge0").send(Server.voting.my_ballot(show.id)).ranking
      == show.overview().entries.map(it => it.id).reversed()

    annex = Wall { id: 1, name: "Annex", width: 160 }
    _ = show.secretary.send(show.replanning(layout => layout.walls.push(annex)))
    show.close()
    expect show.standings()
      == ["Rain first on Annex", "Boats first on Main wall", "Hills first on Annex", "Sea reserve"]
  })
}

// ## No swaps
// golden/no_swaps_store was saved by the last release that couldn't swap paintings. Its gap is 10,
// and its walls are Front of 250, Door of 110 and Back of 180. The vote closed, and Ann withdrew
// Sea.

test "a vote that closed before there were swaps keeps its walls and its change" with test_tabs {
  play_in("no_swaps_store", "Sea withdrawn", show => {
    expect show.standings() == [
      "Sea withdrawn", "Hills first on Back", "Boats first on Front", "Market first on Front",
      "Rain first on Front", "Drums reserve", "Palms extra on Door",
    ]
    expect show.bo.open_tab(show.address()).texts(css("#changes p"))
      == ["“Sea” was withdrawn, and left Door. “Palms” came in on Door."]
  })
}

test "a vote that closed before there were swaps takes one after its withdrawal" with test_tabs {
  play_in("no_swaps_store", "Sea withdrawn", show => {
    expect show.refusal(show.swapping("Palms", "Boats"))
      == "Front would need 260 cm, and has only 250 cm."
    back_in("di").send(show.withdrawing("Rain"))
    show.secretary.send(show.swapping("Palms", "Boats"))
    expect hanging_lists(show.bo.open_tab(show.address()))[..2]
      == ["Front: Market 35–95 cm, Palms 105–215 cm", "Door: Boats 10–100 cm"]
  })
}

// ## No thumbnails
// golden/one_photo_store was saved by the last release that kept one copy of each photo. The admin
// has entered Sea, whose photo is golden/red_and_blue.jpg, and Hills, which has none.

test "a photo that was saved before there were thumbnails is still shown" with test_tabs {
  play_on("one_photo_store", () => {
    admin = back_in("admin")
    [sea, hills] = admin.send(Server.exhibitions.list())[0].entries else panic("it has two")
    expect admin.get("/photos/{sea.id}").bytes() == plain_jpeg and hills.photo_version is none
    tab = admin.open_tab("/")
    expect becomes_true(5s, () => tab.count(css(".thumbnail img")) == 1)
  })
}

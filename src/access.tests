import calls { Edit, Seen }
import time
import server/access_test { Customer }
import server/scenarios { TestClient, anonymous }
import server/two_worlds
import ./account { joined, signed_in }
import ./examples { plan_with, spring }
import ./helpers { picture, set_up, thumbnail }
import ./main { play }
import ./paintings { Details }
import ./people { invited }
import ./photos
import ./swaps { Pick }
import ./voting
import ./closing
import ./exhibitions { Plan }

// This fails if a member can see or change what's another's, or use what's only for a secretary. It
// finds each export by itself, so whatever the whole cooperative shares has to be listed.
test "each route keeps users apart" with scenarios {
  set_time_limit(5m)
  access_test.run(play, set_up_users, [
    :shared("/_calls/account/join"),
    :shared("/_calls/reset/*"),
    :shared("/_calls/exhibitions/list"),
    :shared("/_calls/exhibitions/one"),
    :shared("/_calls/closing/workings"),
    :shared("/_calls/closing/voter_names"),
    :shared("/photos/:id"),
    :shared("/photos/:id/thumbnail"),
    :shared_input("POST /_calls/paintings/enter", "exhibition_id"),
    :shared_input("POST /_calls/voting/cast", "exhibition_id"),
    :shared_input("POST /_calls/voting/cast", "ranking"),
  ])
}

// The test above lets a `:shared` route send anything. This one plays a scene twice, changing only
// a secret, and fails if any route then sends an outsider something different.
test "only a secretary can tell what a member's email address is" with scenarios {
  set_time_limit(5m)
  two_worlds.run(play, worlds => {
    (admin, (bo, _)) = (signed_in("admin"), invited("bo"))
    _ = worlds.secretly_either(
      owner: admin,
      outsiders: [bo, anonymous()],
      () => admin.post_call(Server.people.invite("Ann", "ann@example.com", :member)),
      () => admin.post_call(Server.people.invite("Ann", "amy@example.com", :member)),
    )
    take_part("bo", bo, admin)
  })
}

// The test also has the secretary close the vote. A ballot that changes the result has to show in
// it, so here Ann joins a unanimous vote in one world, and in the other casts any other ballot and
// is outvoted.
test "nobody else can tell how a member has voted, not even the secretary" with scenarios {
  set_time_limit(10m)
  dissent: [Str; 3] = each(
    ["Boats", "Hills", "Drums"],
    ["Drums", "Boats", "Hills"],
    ["Drums", "Hills", "Boats"],
    ["Hills", "Boats", "Drums"],
    ["Hills", "Drums", "Boats"],
  )

  two_worlds.run(play, worlds => {
    (show, di) = (set_up(spring, :opened), joined("di"))
    (one_way, another) = (show.casting(["Boats", "Drums", "Hills"]), show.casting(dissent))
    _ = worlds.secretly_either(
      owner: show.ann,
      outsiders: [show.bo, show.secretary, anonymous()],
      () => show.ann.post_call(one_way),
      () => show.ann.post_call(another),
    )
    show.bo.send(show.casting(["Sea", "Market", "Hills"]))
    show.cy.send(show.casting(["Sea", "Market", "Boats", "Drums"]))
    everything = show.casting(["Sea", "Market", "Boats", "Drums", "Hills"])
    show.secretary.send(everything)
    di.send(everything)

    // The test can't make up a swap or an upload, so this shows it one of each.
    swap_in_new_exhibition(show.secretary, [show.ann, show.bo, show.cy, di, show.secretary])
    next_id = show.secretary.send(Server.exhibitions.create(spring.plan))
    painting_id = show.bo.send(Server.paintings.enter(next_id, Details { title: "Sky", width: 50 }))
    show.bo.send(Server.photos.set(painting_id, picture(), thumbnail()))
  })
}

test "only a secretary can tell who has voted, unless five ballots have been counted"
    with scenarios {
  set_time_limit(5m)
  is_closed = each(false, true)
  two_worlds.run(play, worlds => {
    (show, di, eve) = (set_up(spring, :opened), joined("di"), joined("eve"))
    ballot = show.casting(["Sea", "Market", "Boats", "Drums", "Hills"])
    _ = worlds.secretly_either(
      owner: show.secretary,
      outsiders: [show.bo, anonymous()],
      () => di.post_call(ballot),
      () => eve.post_call(ballot),
    )
    show.cast_all()
    if is_closed {
      for title in ["Sea", "Market", "Boats", "Drums"] {
        show.secretary.send(show.withdrawing_for(title, "Sold"))
      }

      show.close()
    } else {
      joined("fay").send(ballot)
    }

    expect show.bo.send(Server.closing.voter_names(show.id)) is none
    take_part("bo", show.bo, show.secretary)
    _ = show.bo.send(Server.account.rename(Edit.of("bo", "bo")))
  })
}

// List what a lower role may use after `except`, so that a route that's added later is refused too.
const only_for_admins = """
  /_calls/people/* except /_calls/people/list /_calls/people/invite /_calls/people/withdraw
  /_calls/people/set_disabled
  """

// This is called for each of two users, on one server. If the test can't make an export work, it
// prints a line to add here, and a release waits for that.
fn set_up_users(name: Str) -> Customer {
  (user, signed_out, admin) = (joined(name), joined("old-{name}"), signed_in("admin"))
  expect signed_out.post("/_calls/sign_out", "").status() == 204
  ((clerk, _), (leaver, leaver_id)) =
    (invited("clerk-{name}", :secretary), invited("left-{name}", :secretary))
  admin.send(Server.people.invite("Awaited {name}", "awaited-{name}@example.com", :member))
  take_part(name, user, admin)
  Customer {
    people: [user],
    staff: [copy admin, copy clerk],  // They may see every user's data.
    staff_only: [
      "/_calls/people/*", "/_calls/exhibitions/create", "/_calls/exhibitions/change",
      "/_calls/exhibitions/delete", "/_calls/voting/open", "/_calls/voting/voters",
      "/_calls/closing/close", "/_calls/paintings/withdraw_as_secretary", "/_calls/swaps/*",
    ],
    refused: [(signed_out, "/_calls/account/my_name"), (clerk, only_for_admins)],
    leavers: [(leaver, admin.new_call(Server.people.set_disabled(leaver_id, true)))],
  }
}

// Shows the test a call that works for each export.
fn take_part(name: Str, member: TestClient, secretary: TestClient) {
  _ = vote_in_new_exhibition(member, secretary)
  closed_id = vote_in_new_exhibition(member, secretary)
  judges = List.filled_by(4, number => joined("judge{number}-{name}"))
  for judge in judges {
    ranking = judge.send(Server.voting.my_ballot(closed_id)).ranking
    judge.send(Server.voting.cast(closed_id, ranking, Seen.of(0)))
  }

  secretary.send(Server.closing.close(closed_id, Seen.of(spring.plan.layout)))
  swap_in_new_exhibition(secretary, judges + [member])

  open_id = secretary.send(Server.exhibitions.create(spring.plan))
  _ = secretary.send(Server.exhibitions.change(open_id, Edit.of(spring.plan, spring.plan)))
  dated = Plan { ..spring.plan, opening_day: time.Date.parse("2028-01-01") }
  _ = secretary.send(Server.exhibitions.change(open_id, Edit.of(spring.plan, dated)))
  details = Details { title: "By {name}", width: 50 }
  (kept, removed) = (
    member.send(Server.paintings.enter(open_id, details)),
    member.send(Server.paintings.enter(open_id, details)),
  )
  _ = member.send(Server.paintings.change(kept, Edit.of(details, details)))
  member.send(Server.photos.set(kept, picture(), thumbnail()))
  member.send(Server.paintings.remove(removed, Seen.of(details)))
}

fn vote_in_new_exhibition(member: TestClient, secretary: TestClient) -> Text {
  voting_id = secretary.send(Server.exhibitions.create(spring.plan))
  rivals = [40, 60].map(width => {
    secretary.send(Server.paintings.enter(voting_id, Details { title: "Rival", width }))
  })

  own = [30, 35].map(width => {
    member.send(Server.paintings.enter(voting_id, Details { title: "Own", width }))
  })

  secretary.send(Server.voting.open(voting_id))
  member.send(Server.paintings.withdraw(own[0]))
  member.send(Server.voting.cast(voting_id, rivals, Seen.of(0)))
  expect member.send(Server.voting.my_ballot(voting_id)).ranking == rivals
  voting_id
}

// The first of the five judges paints both works, which fill a wall each.
fn swap_in_new_exhibition(secretary: TestClient, judges: [TestClient]) {
  layout = plan_with([("East", 50), ("West", 50)], 0).layout
  id = secretary.send(Server.exhibitions.create(Plan { ..spring.plan, layout }))
  picks = List.filled_by(2, wall => Pick {
    painting_id: judges[0].send(Server.paintings.enter(id, Details { title: "Twin", width: 50 })),
    wall,
  })

  secretary.send(Server.voting.open(id))
  for at, judge in judges {
    ranking = picks.filter(_ => at > 0).map(it => it.painting_id)
    judge.send(Server.voting.cast(id, ranking, Seen.of(0)))
  }

  secretary.send(Server.closing.close(id, Seen.of(layout)))
  secretary.send(Server.swaps.swap(id, picks[0], picks[1]))
}

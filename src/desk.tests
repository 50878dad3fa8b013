// Whom the secretary's desk says that the vote is waiting for.
import test_tabs { BrowserTab, css }
import server/scenarios { anonymous, becomes_true, checkpoint }
import ./account { joined, mailed_code, signed_in }
import ./helpers { Show, open_for_votes }
import ./main { play }
import ./people { id_of }
import ./reset

with scenarios, test_tabs

const everything: [Str; 5] = ["Sea", "Market", "Boats", "Drums", "Hills"]

// Five ballots are in, which is everyone's.
fn all_voted() -> Show {
  show = open_for_votes()
  show.cast_all()
  for member in [copy show.secretary, joined("di")] { member.send(show.casting(everything)) }
  show
}

fn says(desk: BrowserTab, turnout: Str) -> Bool {
  becomes_true(15s, () => desk.texts(css(".desk p")) == [turnout])
}

test "someone who hasn't accepted is still to vote, and doesn't prevent the close" {
  play(() => {
    show = all_voted()
    for number in 0..6 { joined("judge{number}").send(show.casting(everything)) }
    show.secretary.send(Server.people.invite("Gus", "gus@example.com", :member))
    desk = show.secretary.open_tab(show.address())
    expect says(desk, "11 ballots are in. Still to vote: Gus (hasn’t accepted the invitation).")
    desk.click("Close the vote")
    desk.click("Close and count")
    expect show.overview().stage is :closed
  })
}

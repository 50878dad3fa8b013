// Whom the secretary's desk says that the vote is waiting for.
import test_tabs { BrowserTab, css }
import server/scenarios { anonymous, becomes_true, checkpoint }
import ./account { joined, mailed_code, signed_in }
import ./examples { spring }
import ./helpers { Show, set_up }
import ./main { play }
import ./people { id_of }
import ./reset

with scenarios, test_tabs

const everything: [Str; 5] = ["Sea", "Market", "Boats", "Drums", "Hills"]

// Five ballots are in, which is everyone's.
fn all_voted() -> Show {
  show = set_up(spring, :opened)
  show.cast_all()
  for member in [copy show.secretary, joined("di")] { member.send(show.casting(everything)) }
  show
}

fn says(desk: BrowserTab, turnout: Str) -> Bool {
  becomes_true(15s, () => desk.texts(css(".desk p")) == [turnout])
}

test "someone who hasn't accepted is still to vote, and doesn't prevent the close" {
  play(() => {
    show = all_voted()
    for number in 0..6 { joined("judge{number}").send(show.casting(everything)) }
    show.secretary.send(Server.people.invite("Gus", "gus@example.com", :member))
    desk = show.secretary.open_tab(show.address())
    expect says(desk, "11 ballots are in. Still to vote: Gus (hasn’t accepted the invitation).")
    desk.click("Close the vote")
    desk.click("Close and count")
    expect show.overview().stage is :closed
  })
}

type Step = invite | accept | vote | disable | enable | withdraw_invitation
type Steps = List<Step> where it.size <= 30
type Stage = stranger | invited | joined | voted

test "whatever becomes of an account, the desk waits until it has voted, is disabled or is gone" (
  steps: Steps,
) {
  set_time_limit(5m)
  check_desk_through(steps)
}

test "everyone has voted once the last one votes, is disabled, or has his invitation withdrawn" {
  set_time_limit(2m)
  check_desk_through(
    each(
      [:invite, :accept, :vote],
      [:invite, :accept, :disable],
      [:invite, :disable, :enable],
      [:invite, :withdraw_invitation, :invite],
    )
  )
}

fn check_desk_through(steps: [Step]) {
  play(() => {
    show = all_voted()
    (admin, desk) = (copy show.secretary, show.secretary.open_tab(show.address()))
    var stage = Stage.stranger, is_disabled = false
    for step in steps {
      match (step, stage) {
        (:invite, :stranger) => {
          admin.send(Server.people.invite("Gus", "gus@example.com", :member))
          stage = :invited
        }
        (:accept, :invited) if not is_disabled => {
          since = checkpoint()  // He's invited again, in case he was disabled meanwhile.
          admin.send(Server.people.invite("Gus", "gus@example.com", :member))
          anonymous().send(Server.reset.set_password(mailed_code("gus", since), "a-password"))
          stage = :joined
        }
        (:vote, :joined) if not is_disabled => {
          signed_in("gus").send(show.casting(everything))
          stage = :voted
        }
        (:disable | :enable, :invited | :joined | :voted) => {
          is_disabled = step is :disable
          admin.send(Server.people.set_disabled(id_of(admin, "gus"), is_disabled))
        }
        (:withdraw_invitation, :invited) => {
          admin.send(Server.people.withdraw(id_of(admin, "gus")))
          (stage, is_disabled) = (:stranger, false)
        }
        else => continue
      }

      expect says(desk, turnout(stage, is_disabled))
    }
  })
}

table turnout(gus: Stage, is_disabled: Bool) -> Str {
  :voted   | _     => "6 ballots are in. Everyone has voted."
  :invited | false => "5 ballots are in. Still to vote: Gus (hasn’t accepted the invitation)."
  :joined  | false => "5 ballots are in. Still to vote: Gus."
  _        | _     => "5 ballots are in. Everyone has voted."
}

// What the secretary has to do next for an exhibition.
import calls
import widgets/dialog
import ../../share/quorum { ballots_needed, shortfall_text }
import ../../src/closing
import ../../src/exhibitions { Overview }
import ../../src/people { Person }
import ../../src/voting
import ./plan_parts { cm }

pub view SecretaryDesk(show: Overview) {
  if show.stage is not :closed {
    <div class="desk">
      if show.stage is :entering {
        <BeforeTheVote show={show}/>
      } else {
        <DuringTheVote show={show}/>
      }
    </div>
  }
}

view BeforeTheVote(show: Overview) {
  live total_width = show.entries.sum(entry => Int(entry.details.width))

  <div>
    <h2>"Secretary’s desk"</h2>
    <p>
      "{show.entries.size.with_noun("painting", "paintings")} so far, {cm(@total_width)} in all."
      if show.entries.size < 2 { " A vote needs at least two." }
    </p>
  </div>
  <button
    class="primary"
    disabled={show.entries.size < 2}
    on.click={
      detail = "Entries close for good, and members can start ranking."
      if await dialog.confirm("Open the vote?", detail: detail, accept: "Open it") {
        await Server.voting.open(show.id)
      }
    }
  >
    "Open the vote"
  </button>
}

view DuringTheVote(show: Overview) {
  live everyone = Server.people.list()
  live voters = Server.voting.voters(show.id)
  live decision = calls.deciding_on(show.plan.layout)
  live needed = ballots_needed(show.ballot_count, show.entries.count(it => not it.is_withdrawn))

  <div>
    <h2>"Secretary’s desk"</h2>
    <p>
      "{show.ballot_count.with_noun("ballot is", "ballots are")} in."
      if @everyone is some(everyone) and @voters is some(voters) {
        awaited = everyone.filter(it => not (it.is_disabled or voters.has(it.id)))
        if awaited.is_empty() {
          " Everyone has voted."
        } else {
          " Still to vote: {awaited.map(awaited_name).sorted().join(", ")}."
        }
      }
    </p>
    if @needed > 0 { <p>{shortfall_text(@needed)}</p> }
  </div>
  <button
    class="close-vote"
    disabled={@needed > 0}
    on.click={
      walls = show.plan.layout.walls.map(wall => "{wall.name} ({cm(wall.width)})").join(", ")
      detail = "The count will fill {walls}, and can’t be undone."
      if await dialog.confirm("Close the vote?", detail: detail, accept: "Close and count") {
        await Server.closing.close(show.id, @decision.seen)
      }
    }
  >
    "Close the vote"
  </button>
}

fn awaited_name(person: Person) -> Text {
  if person.is_invited { "{person.name} (hasn’t accepted the invitation)" } else { person.name }
}

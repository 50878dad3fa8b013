// The dialog in which a secretary chooses a painting's partner, and confirms the swap.
import widgets/dialog
import widgets/toasts
import ../../src/exhibitions { Overview }
import ../../src/swaps { Pick }
import ./catalog { quoted_title }
import ./entry_rows { EntryLine }
import ./hung_walls { Ranked }

// `works` follows what others do meanwhile. `picked` and `partner` stay as the secretary saw them,
// so that the server can refuse the swap if either has moved.
pub view SwapDialog(show: Overview, works: List<Ranked>, picked: Ranked, on.close) {
  var partner: Ranked? = none

  title = quoted_title(picked.entry)

  <dialog.Dialog aria-label="Swap two paintings" on.close={on.close()}>
    if @partner is some(other) {
      other_title = quoted_title(other.entry)
      <form
        on.submit={
          await Server.swaps.swap(show.id, as_pick(picked), as_pick(other))
          toasts.show("{title} and {other_title} have been swapped.")
          on.close()
        }
      >
        <h2>"Swap {title} and {other_title}?"</h2>
        <p>
          "{title} moves from {wall_name(show, picked)} to {wall_name(show, other)}, and {other_title} from {wall_name(show, other)} to {wall_name(show, picked)}. Every member will see that you swapped them."
        </p>
        <footer>
          <button type="button" autofocus on.click={@partner = none}>"Back"</button>
          <button class="primary">"Swap them"</button>
        </footer>
      </form>
    } else {
      <div class="stack">
        <header>
          <h2>"Swap {title} with…"</h2>
          <button on.click={on.close()}>"Cancel"</button>
        </header>
        if works.any(it => it.id == picked.id and it.standing.wall() == picked.standing.wall()) {
          <Partners show={show} works={works} picked={picked} on.choose={@partner = value}/>
        } else {
          <p>"{title} is no longer on {wall_name(show, picked)}."</p>
        }
      </div>
    }
  </dialog.Dialog>
}

view Partners(show: Overview, works: List<Ranked>, picked: Ranked, on.choose: Ranked) {
  live reply = Server.swaps.partners(show.id, picked.id)

  ids = @reply else return
  offered = works.filter(it => ids.has(it.id) and it.standing.wall() is not none)

  if offered.is_empty() {
    <p>"Nothing can be swapped with {quoted_title(picked.entry)}."</p>
  }
  <p class="muted">
    "It hangs on {wall_name(show, picked)}. Two paintings can be swapped if each fits the other’s wall, and that makes no room for a reserve."
  </p>
  <ul class="list" id="partners">
    for work in offered {
      <li>
        <EntryLine entry={work.entry}><span>"on {wall_name(show, work)}"</span></EntryLine>
        <button
          class="small"
          aria-label="Choose {work.entry.details.title}"
          on.click={on.choose(work)}
        >
          "Choose"
        </button>
      </li>
    }
  </ul>
}

fn as_pick(work: Ranked) -> Pick {
  Pick { painting_id: work.id, wall: work.standing.wall() else panic("only hung works are picked") }
}

fn wall_name(show: Overview, work: Ranked) -> Text {
  show.plan.layout.walls[as_pick(work).wall].name
}

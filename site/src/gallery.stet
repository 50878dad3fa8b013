// An exhibition's paintings: the member's own, and then everyone else's.
import calls
import icons { Icon }
import widgets/dialog
import ../../src/exhibitions { Overview }
import ../../src/paintings { Entry }
import ./artwork { Thumbnail, size_text }
import ./entry_forms { EntryEditor, NewEntry }

pub view Gallery(show: Overview) {
  live others = show.entries.filter(entry => not entry.is_mine)

  <div class="sections">
    <OwnPaintings show={show}/>
    <section class="stack" id="others">
      <h2>"From the other members"</h2>
      if @others.is_empty() {
        <p class="empty">"Nobody else has entered a painting yet."</p>
      }
      <ul class="gallery">
        for entry in @others { <PaintingCard entry={entry}/> }
      </ul>
    </section>
  </div>
}

view OwnPaintings(show: Overview) {
  live own = show.entries.filter(entry => entry.is_mine)
  live places_left = show.plan.entry_limit - @own.size
  var is_adding = false

  <section class="stack" id="own">
    <h2>"Your paintings"</h2>
    if @own.is_empty() and show.stage is not :entering {
      <p class="muted">"You have no paintings in this exhibition."</p>
    }
    <ul class="gallery">
      for entry in @own {
        <PaintingCard entry={entry}>
          if show.stage is :entering { <EntryButtons entry={entry}/> }
        </PaintingCard>
      }
      if show.stage is :entering and @places_left > 0 {
        <li>
          <button
            class="plain add-painting"
            aria-label="Enter a painting"
            on.click={@is_adding = true}
          >
            <Icon name={icons.plus}/>
            <strong>"Enter a painting"</strong>
            <small>"You can enter {@places_left} more"</small>
          </button>
        </li>
      }
    </ul>
    if @is_adding {
      <NewEntry exhibition_id={show.id} on.close={@is_adding = false}/>
    }
  </section>
}

view PaintingCard(entry: Entry, children: view()) {
  <li class="painting">
    <Thumbnail entry={entry}/>
    <div class="caption">
      <h3>{entry.details.title}</h3>
      <p>{entry.painter}</p>
      <small>"No. {entry.number} · {size_text(entry.details)}"</small>
    </div>
    children()
  </li>
}

view EntryButtons(entry: Entry) {
  live title = entry.details.title
  live decision = calls.deciding_on(entry.details)
  var is_editing = false

  <div class="row">
    <button class="small" aria-label="Edit {@title}" on.click={@is_editing = true}>"Edit"</button>
    <button
      class="small ghost icon end"
      aria-label="Remove {@title}"
      on.click={
        if await dialog.confirm("Remove “{@title}”?", accept: "Remove", is_destructive: true) {
          await Server.paintings.remove(entry.id, @decision.seen)
        }
      }
    >
      <Icon name={icons.trash}/>
    </button>
  </div>
  if @is_editing {
    <EntryEditor entry={entry} on.close={@is_editing = false}/>
  }
}

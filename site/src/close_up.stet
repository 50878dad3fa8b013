// Looking closer at a painting.
import browser
import extra/zoomable { Zoomable }
import widgets/dialog
import ../../src/paintings { Entry }
import ./artwork { Thumbnail }
import ./painting_size { size_text }
import ./photo { address_of }

// A thumbnail that opens the painting at full size.
pub view Enlargeable(entry: Entry) {
  var is_open = false

  <button
    type="button"
    class="plain enlarge"
    aria-label="Look closer at {entry.details.title}"
    on.click={@is_open = true}
  >
    <Thumbnail entry={entry}/>
  </button>
  if @is_open { <CloseUp entry={entry} on.close={@is_open = false}/> }
}

view CloseUp(entry: Entry, on.close) {
  live title = entry.details.title

  <dialog.Dialog class="close-up" aria-label={@title} on.close={on.close()}>
    <div class="stack">
      <div class="row">
        <hgroup><h2>{@title}</h2><p>"{entry.painter} · {size_text(entry.details)}"</p></hgroup>
        <button type="button" class="end" on.click={on.close()}>"Close"</button>
      </div>
      if address_of(entry, :photo) is some(address) {
        // This bypasses the queue, since the member is waiting for just this photo, and another may
        // hold the queue up for a minute. Only one close-up is open at a time, so it takes only one
        // of the browser's connections.
        <Zoomable label={@title}>
          <img src={address} alt={@title} on.mount={await cancel_when_gone(element)}/>
        </Zoomable>
      } else {
        <Thumbnail entry={entry}/>
        <p class="muted">"This picture is only a stand-in, since the painting has no photo."</p>
      }
    </div>
  </dialog.Dialog>
}

// A browser goes on fetching a picture that has left the page, which would keep a connection busy.
fn cancel_when_gone(picture: HTMLImageElement) {
  on_exit(() => picture.remove_attribute("src"))
  await sleep(forever)
}

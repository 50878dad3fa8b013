// An exhibition's paintings: the member's own, and then everyone else's.
import calls
import icons { Icon }
import uploads
import widgets/dialog
import ../../src/exhibitions { Overview }
import ../../src/paintings { Entry }
import ../../src/photos
import ./close_up { Enlargeable }
import ./entry_forms { EntryEditor, NewEntry, SecretaryWithdrawal }
import ./entry_rows { WithdrawalNotice }
import ./painting_size { size_text }
import ./photo_copy { redrawn }

pub view Gallery(show: Overview, is_secretary: Bool) {
  live others = show.entries.filter(entry => not entry.is_mine)

  <div class="sections">
    <OwnPaintings show={show}/>
    <section class="stack" id="others">
      <h2>"From the other members"</h2>
      if @others.is_empty() {
        <p class="empty">"Nobody else has entered a painting yet."</p>
      }
      <ul class="gallery">
        for entry in @others {
          <PaintingCard entry={entry}>
            if is_secretary and show.stage is not :entering and not entry.is_withdrawn {
              <SecretaryWithdrawButton entry={entry}/>
            }
          </PaintingCard>
        }
      </ul>
    </section>
  </div>
}

view OwnPaintings(show: Overview) {
  live own = show.entries.filter(entry => entry.is_mine)
  live places_left = show.plan.entry_limit - @own.size
  var is_adding = false

  <section class="stack" id="own">
    <h2>"Your paintings"</h2>
    if @own.is_empty() and show.stage is not :entering {
      <p class="muted">"You have no paintings in this exhibition."</p>
    }
    <ul class="gallery">
      for entry in @own {
        <PaintingCard entry={entry}>
          if show.stage is :entering {
            <EntryButtons entry={entry}/>
          } else if not entry.is_withdrawn {
            <WithdrawButton entry={entry}/>
          }
        </PaintingCard>
      }
      if show.stage is :entering and @places_left > 0 {
        <li>
          <button
            class="plain add-painting"
            aria-label="Enter a painting"
            on.click={@is_adding = true}
          >
            <Icon name={icons.plus}/>
            <strong>"Enter a painting"</strong>
            <small>"You can enter {@places_left} more"</small>
          </button>
        </li>
      }
    </ul>
    if show.stage is :entering and @own.any(entry => entry.photo_version is none) {
      <p class="muted">
        "A painting has a stand-in picture until you add a photo. Members get only the picture, and not where it was taken."
      </p>
    }
    if @is_adding {
      <NewEntry exhibition_id={show.id} on.close={@is_adding = false}/>
    }
  </section>
}

view PaintingCard(entry: Entry, children: view()) {
  <li class="painting" class.withdrawn={entry.is_withdrawn}>
    <Enlargeable entry={entry}/>
    <div class="caption">
      <h3>{entry.details.title}</h3>
      <p>{entry.painter}</p>
      <small>"No. {entry.number} · {size_text(entry.details)}"</small>
    </div>
    if entry.is_withdrawn { <div><span class="badge">"Withdrawn"</span></div> }
    if entry.notice is some(notice) { <WithdrawalNotice notice={notice}/> }
    children()
  </li>
}

view EntryButtons(entry: Entry) {
  live title = entry.details.title
  live decision = calls.deciding_on(entry.details)
  var is_editing = false

  action send_photo(file: File) {
    queue if running

    _ = await uploads.send(file, () => {
      (photo, thumbnail) = await redrawn(file)
      await Server.photos.set(entry.id, photo, thumbnail)
    }, group: entry.id)
  }

  <div class="row">
    <button class="small" aria-label="Edit {@title}" on.click={@is_editing = true}>"Edit"</button>
    <uploads.FileButton
      class="small"
      accept="image/*"
      multiple={false}
      on.files={for file in value { send_photo(file) }}
    >
      if entry.photo_version is none { "Add photo" } else { "Change photo" }
    </uploads.FileButton>
    <button
      class="small ghost icon end"
      aria-label="Remove {@title}"
      on.click={
        if await dialog.confirm("Remove “{@title}”?", accept: "Remove", is_destructive: true) {
          await Server.paintings.remove(entry.id, @decision.seen)
        }
      }
    >
      <Icon name={icons.trash}/>
    </button>
  </div>
  <uploads.UploadList group={entry.id}/>
  if @is_editing {
    <EntryEditor entry={entry} on.close={@is_editing = false}/>
  }
}

view WithdrawButton(entry: Entry) {
  live title = entry.details.title

  <div class="row">
    <button
      class="small"
      aria-label="Withdraw {@title}"
      on.click={
        detail = "It leaves this exhibition for good, and a reserve may take its place."
        if await dialog.confirm(
          "Withdraw “{@title}”?",
          detail: detail,
          accept: "Withdraw it",
          is_destructive: true,
        ) {
          await Server.paintings.withdraw(entry.id)
        }
      }
    >
      "Withdraw"
    </button>
  </div>
}

view SecretaryWithdrawButton(entry: Entry) {
  var is_asking = false

  <div class="row">
    <button class="small" aria-label="Withdraw {entry.details.title}" on.click={@is_asking = true}>
      "Withdraw"
    </button>
  </div>
  if @is_asking {
    <SecretaryWithdrawal entry={entry} on.close={@is_asking = false}/>
  }
}

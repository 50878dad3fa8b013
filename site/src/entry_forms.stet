// The dialogs in which a member enters a painting or corrects one, and a secretary withdraws one.
import editing { Draft }
import widgets/dialog
import ../../src/paintings { Details, Entry }
import ./layout { Field }

pub view NewEntry(exhibition_id: Text, on.close) {
  var draft = Draft<Details>.blank()

  <dialog.Dialog aria-label="New entry" on.close={on.close()}>
    <form
      edits={edit @draft}
      key={exhibition_id}
      on.submit={
        _ = await Server.paintings.enter(exhibition_id, form)
        on.close()
      }
    >
      <h2>"Enter a painting"</h2>
      <DetailFields details={edit @draft}/>
      <footer>
        <button type="button" on.click={on.close()}>"Cancel"</button>
        <button class="primary">"Enter it"</button>
      </footer>
    </form>
  </dialog.Dialog>
}

pub view EntryEditor(entry: Entry, on.close) {
  var draft = Draft.of(entry.details)

  <dialog.Dialog aria-label="Edit your entry" on.close={on.close()}>
    <form
      edits={edit @draft}
      key={entry.id}
      on.submit={
        await Server.paintings.change(entry.id, form)
        on.close()
      }
    >
      <h2>"Edit your entry"</h2>
      <DetailFields details={edit @draft}/>
      <footer>
        <button type="button" on.click={on.close()}>"Cancel"</button>
        <button class="primary">"Save"</button>
      </footer>
    </form>
  </dialog.Dialog>
}

pub view SecretaryWithdrawal(entry: Entry, on.close) {
  <dialog.Dialog aria-label="Withdraw another member’s painting" on.close={on.close()}>
    <form
      key={entry.id}
      on.submit={
        await Server.paintings.withdraw_as_secretary(entry.id, form)
        on.close()
      }
    >
      <h2>"Withdraw “{entry.details.title}” for {entry.painter}?"</h2>
      <p>
        "It leaves this exhibition for good, and a reserve may take its place. Every member will see your name and your reason."
      </p>
      <Field label="Reason" name="reason" required autofocus/>
      <footer>
        <button type="button" on.click={on.close()}>"Cancel"</button>
        <button class="danger">"Withdraw it"</button>
      </footer>
    </form>
  </dialog.Dialog>
}

view DetailFields(edit details: Draft<Details>) {
  <Field label="Title" value={edit @details.title} required autofocus/>
  <div class="field-pair">
    <Field label="Width (cm)" inputmode="numeric" value={edit @details.width} required/>
    <Field label="Height (cm, optional)" inputmode="numeric" value={edit @details.height}/>
  </div>
  <p class="muted">"Measure it with its frame, and round up."</p>
}

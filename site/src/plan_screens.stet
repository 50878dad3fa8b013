// Where the secretary plans an exhibition.
import editing { Draft }
import router
import ../../src/exhibitions { Plan }
import ./layout { Field, Shell }

view NewExhibition() at "/new-exhibition" in Shell {
  var draft = Draft<Plan>.blank()

  <title>"Plan an exhibition"</title>
  <h1>"Plan an exhibition"</h1>
  <form
    class="card"
    edits={edit @draft}
    key={1}
    on.submit={
      id = await Server.exhibitions.create(form)
      router.push("/exhibitions/{id}")
    }
  >
    <PlanFields plan={edit @draft}/>
    <footer>
      <button type="button" on.click={router.push("/")}>"Cancel"</button>
      <button class="primary">"Open for entries"</button>
    </footer>
  </form>
}

view PlanFields(edit plan: Draft<Plan>) {
  <Field label="Title" value={edit @plan.title} required/>
  <div>
    <label>"Note to members (optional)" <textarea value={edit @plan.note}></textarea></label>
  </div>
  <div class="field-pair">
    <Field label="Wall width (cm)" inputmode="numeric" value={edit @plan.wall.width} required/>
    <Field label="Gap between works (cm)" inputmode="numeric" value={edit @plan.wall.gap} required/>
  </div>
  <div class="field-pair">
    <Field
      label="Entries for each member"
      inputmode="numeric"
      value={edit @plan.entry_limit}
      required
    />
    <Field label="Opening day (optional)" type="date" value={edit @plan.opening_day}/>
  </div>
}

// Where the secretary plans an exhibition.
import calls
import editing { Draft }
import router
import widgets/dialog
import ../../share/measures { main_wall_name }
import ../../src/account
import ../../src/exhibitions { Plan }
import ./layout { Field, Shell }
import ./wall_fields { WallFields }

view ForSecretary(children: view()) in Shell {
  live is_secretary = await Server.account.is_secretary()

  if @is_secretary {
    children()
  } else {
    <p class="empty">"Only a secretary can plan an exhibition."</p>
  }
}

view NewExhibition() at "/new-exhibition" in ForSecretary {
  var draft = Draft<Plan>.blank().preset((edit plan) => {
    edit wall = plan.layout.walls.add()
    wall.id.set(0)
    wall.name.set(main_wall_name)
  })

  <title>"Plan an exhibition"</title>
  <h1>"Plan an exhibition"</h1>
  <form
    class="card"
    edits={edit @draft}
    key={1}
    on.submit={
      id = await Server.exhibitions.create(form)
      router.push("/exhibitions/{id}")
    }
  >
    <PlanFields plan={edit @draft}/>
    <footer>
      <button type="button" on.click={router.push("/")}>"Cancel"</button>
      <button class="primary">"Open for entries"</button>
    </footer>
  </form>
}

view EditExhibition(id: Text) at "/exhibitions/{id}/plan" in ForSecretary {
  live show = await Server.exhibitions.one(id)
  live decision = calls.deciding_on(@show.plan)
  var draft = Draft.of(@show.plan)

  // The vote may close while this is open, and a change to the walls would then stop every save.
  task restore_walls {
    run while @show.stage is :closed

    @draft.layout.set(@show.plan.layout)
  }

  action delete() {
    skip if running

    if await dialog.confirm("Delete this exhibition?", accept: "Delete it", is_destructive: true) {
      await Server.exhibitions.delete(id, @decision.seen)
      router.push("/")
    }
  }

  <title>"Edit the plan"</title>
  <h1>"Edit the plan"</h1>
  <form
    class="card"
    edits={edit @draft}
    key={id}
    on.submit={
      await Server.exhibitions.change(id, form)
      router.push("/exhibitions/{id}")
    }
  >
    <PlanFields plan={edit @draft} are_walls_fixed={@show.stage is :closed}/>
    <footer>
      if @show.entries.is_empty() {
        <button type="button" class="danger" on.click={delete()}>"Delete"</button>
      }
      <button type="button" on.click={router.push("/exhibitions/{id}")}>"Cancel"</button>
      <button class="primary">"Save"</button>
    </footer>
  </form>
}

view PlanFields(edit plan: Draft<Plan>, are_walls_fixed: Bool = false) {
  <Field label="Title" value={edit @plan.title} required/>
  <div>
    <label>"Note to members (optional)" <textarea value={edit @plan.note}></textarea></label>
  </div>
  <WallFields layout={edit @plan.layout} is_fixed={are_walls_fixed}/>
  <div class="field-pair">
    <Field
      label="Gap between works (cm)"
      inputmode="numeric"
      value={edit @plan.layout.gap}
      required
      disabled={are_walls_fixed}
    />
    <Field
      label="Entries for each member"
      inputmode="numeric"
      value={edit @plan.entry_limit}
      required
    />
    <Field label="Opening day (optional)" type="date" value={edit @plan.opening_day}/>
  </div>
}

// One exhibition.
import ../../src/exhibitions { Stage }
import ./gallery { Gallery }
import ./layout { Shell }
import ./plan_parts { PlanFacts }

view ExhibitionScreen(id: Text) at "/exhibitions/{id}" in Shell {
  live show = await Server.exhibitions.one(id)

  <title>{@show.plan.title}</title>
  <div class="masthead">
    <div class="stack">
      <h1>{@show.plan.title}</h1>
      if not @show.plan.note.is_blank() { <p class="note">{@show.plan.note}</p> }
      <PlanFacts plan={@show.plan}/>
    </div>
    <Steps current={@show.stage}/>
  </div>
  <Gallery show={@show}/>
}

table step_label(stage: Stage) -> Str {
  :entering => "Enter"
  :voting   => "Rank"
  :closed   => "Hang"
}

view Steps(current: Stage) {
  <ol class="steps" aria-label="Progress">
    for stage in Stage.all key stage {
      <li class.done={Int(stage) < Int(current)} aria-current={if stage == current { "step" }}>
        {step_label(stage)}
      </li>
    }
  </ol>
}

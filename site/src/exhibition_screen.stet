// One exhibition. It gains tabs as it goes from stage to stage.
import router
import widgets/tabs
import ../../src/account
import ../../src/exhibitions { Stage }
import ../../src/voting
import ./ballot { BallotPane, shown_ranking }
import ./count_pane { CountPane }
import ./gallery { Gallery }
import ./layout { Shell }
import ./plan_parts { PlanFacts }
import ./secretary_desk { SecretaryDesk }
import ./wall_pane { WallPane }

table Pane  | label: Str {
  wall      | "The walls"
  count     | "The count"
  ballot    | "My ballot"
  paintings | "Paintings"
}

// The first is the one that opens.
fn panes_at(stage: Stage) -> List<Pane> {
  match stage {
    :entering => [:paintings]
    :voting => [:ballot, :paintings]
    :closed => [:wall, :count, :ballot, :paintings]
  }
}

view ExhibitionScreen(id: Text, edit tab: Pane? = none) at "/exhibitions/{id}" in Shell {
  live show = await Server.exhibitions.one(id)
  live paper = await Server.voting.my_ballot(id)
  live is_secretary = await Server.account.is_secretary()
  live panes = panes_at(@show.stage)
  live pane = if @tab is some(chosen) and @panes.has(chosen) { chosen } else { @panes[0] }
  var arranged: List<Text>? = none
  live has_uncast_moves = shown_ranking(@paper, @arranged) != @paper.ranking

  task guard_ballot {
    run while @has_uncast_moves and @show.stage is :voting

    await router.ask_before_leaving("You haven’t cast this ballot. Leave anyway?")
  }

  <title>{@show.plan.title}</title>
  <div class="masthead">
    <div class="stack">
      <h1>{@show.plan.title}</h1>
      if not @show.plan.note.is_blank() { <p class="note">{@show.plan.note}</p> }
      <PlanFacts plan={@show.plan}/>
    </div>
    <div class="progress screen-only">
      <Steps current={@show.stage}/>
      if @is_secretary {
        <a class="button small" href="/exhibitions/{id}/plan">"Edit the plan"</a>
      }
    </div>
  </div>
  if @is_secretary { <SecretaryDesk show={@show}/> }
  if @show.stage is :entering {
    <Gallery show={@show} is_secretary={@is_secretary}/>
  } else {
    <tabs.Tabs
      id="panes"
      aria-label="This exhibition"
      items={@panes}
      selected={@pane}
      on.select={@tab = value}
    >
      view label(item) { {item.label} }
    </tabs.Tabs>
    <tabs.Panel id="panes">
      match @pane {
        :wall => if @show.selection is some(chosen) {
          <WallPane show={@show} chosen={chosen} is_secretary={@is_secretary}/>
        }
        :count => if @show.selection is some(chosen) { <CountPane show={@show} chosen={chosen}/> }
        :ballot => <BallotPane show={@show} paper={@paper} arranged={edit @arranged}/>
        :paintings => <Gallery show={@show} is_secretary={@is_secretary}/>
      }
    </tabs.Panel>
  }
}

table step_label(stage: Stage) -> Str {
  :entering => "Enter"
  :voting   => "Rank"
  :closed   => "Hang"
}

view Steps(current: Stage) {
  <ol class="steps" aria-label="Progress">
    for stage in Stage.all key stage {
      <li class.done={Int(stage) < Int(current)} aria-current={if stage == current { "step" }}>
        {step_label(stage)}
      </li>
    }
  </ol>
}

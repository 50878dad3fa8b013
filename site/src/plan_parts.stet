// How an exhibition's plan and stage are shown, wherever it appears.
import icons { Icon }
import locale
import ../../src/exhibitions { Plan, Stage }

pub fn cm(length: Int) -> Text { "{length.with_commas()} cm" }

pub view StageBadge(stage: Stage) {
  match stage {
    :entering => <span class="badge primary">"Open for entries"</span>
    :voting => <span class="badge warning">"Voting"</span>
    :closed => <span class="badge success">"On the wall"</span>
  }
}

pub view PlanFacts(plan: Plan) {
  <ul class="facts">
    if plan.opening_day is some(day) {
      <li><Icon name={icons.calendar}/>"Opening {locale.date(day)}"</li>
    }
    for wall in plan.layout.walls {
      <li><Icon name={icons.ruler}/><span><bdi>{wall.name}</bdi> ": {cm(wall.width)}"</span></li>
    }
    <li><Icon name={icons.move_horizontal}/>"{cm(plan.layout.gap)} between works"</li>
    <li><Icon name={icons.brush}/>"Up to {plan.entry_limit.with_noun("entry", "entries")} each"</li>
  </ul>
}

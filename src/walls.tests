// The list of walls in a plan: what it may hold, and who may change it when.
import calls { Edit }
import json
import tasks
import server/scenarios
import ../share/measures { Layout, Wall }
import ./account { signed_in }
import ./examples { three_walls }
import ./exhibitions { Plan }
import ./helpers { set_up }
import ./main { play }

with scenarios

fn plan_with_walls(names: [Text], same_ids: Bool = false) -> Text {
  walls = List.filled_by(names.size, at => {
    json.fill(`{"id": ?, "name": ?, "width": 100}`, if same_ids { 0 } else { at }, names[at])
  })

  `{"plan": {"title": "Odd", "layout": {"gap": 0, "walls": [` + walls.join(",") + "]}}}"
}

test "a plan has 1 to 12 walls, each with a name of its own of 1 to 40 characters" {
  play(() => {
    (secretary, path) = (signed_in("admin"), "/_calls/exhibitions/create")
    thirteen = List.filled_by(13, number => "Wall {number}")
    refused: List<(List<Text>, Text)> = [
      ([], "from 1 to 12"),
      (copy thirteen, "from 1 to 12"),
      ([""], "up to 40 characters"),
      (["   "], "up to 40 characters"),
      (["é".repeat(41)], "up to 40 characters"),
      (["Front", "Door", "front"], "Another wall has that name."),
      (["Entrée", "ENTRÉE "], "Another wall has that name."),
    ]
    for (names, reason) in refused {
      expect secretary.post(path, plan_with_walls(names)).contains(reason)
    }

    expect secretary.post(path, plan_with_walls(thirteen[..2], same_ids: true)).status() == 400
    expect secretary.send(Server.exhibitions.list()).is_empty()
    expect secretary.post(path, plan_with_walls(thirteen[..12])).status() == 200
    expect secretary.post(path, plan_with_walls(["é".repeat(40)])).status() == 200
  })
}

test "an entry can be as wide as the widest wall, wherever that's listed" {
  play(() => {
    show = set_up(three_walls, :planned)
    _ = show.secretary.send(show.replanning(layout => layout.walls.swap(0, each(0..3))))
    expect show.ann.send(show.entering("Sea", 201)) fails e
      and e.message == "That's wider than the widest wall."
    _ = show.ann.send(show.entering("Sea", 200))
  })
}

test "a change of plan leaves each entry a wall that's wide enough, and each wall its own name" {
  play(() => {
    show = set_up(three_walls, :planned)
    _ = show.cy.send(show.entering("Drums", 170))
    for call in [
      show.replanning(layout => { _ = layout.walls.remove(0) }),
      show.replanning(layout => { layout.walls[0].width = 169 }),
    ] {
      expect show.secretary.send(call) fails e and e.message.starts_with("“Drums” is entered")
    }

    expect show.secretary.send(show.replanning(layout => {
      layout.walls[2].name = "FRONT"
    })) fails e and e.message == "Another wall has that name."

    _ = show.secretary.send(show.replanning(layout => { _ = layout.walls.remove(1) }))
    _ = show.secretary.send(show.replanning(layout => {
      layout.walls[0].width = 169
      layout.walls[1].width = 170
    }))

    saved = show.secretary.send(show.replanning(layout => { _ = layout.walls.remove(0) }))
    expect saved.layout.walls == [Wall { id: 2, name: "Back", width: 170 }]
  })
}

type Replanning = add | remove | rename | resize | reorder | regap

fn Replanning.apply(self, edit layout: Layout) {
  match self {
    :add => layout.walls.push(Wall { id: 3, name: "Stairs", width: 80 })
    :remove => { _ = layout.walls.remove(1) }
    :rename => layout.walls[1].name = "Porch"
    :resize => layout.walls[1].width = 101
    :reorder => layout.walls.swap(0, 2)
    :regap => layout.gap = 5
  }
}

test "only a secretary changes the walls, which stops a close that hasn't seen that" {
  play(() => {
    (show, change) = (set_up(three_walls, each(:opened, :voted)), each(Replanning.all))
    call = show.replanning(layout => change.apply(edit layout))
    expect show.ann.send(call) fails e and e.kind is :forbidden
    expect show.secretary.send(call).layout != show.layout
    expect show.secretary.send(show.closing_vote()) fails e and e.code == "changed_elsewhere"
    expect show.overview().stage is :voting
  })
}

test "after the close the walls can't change in any way, but the title can" {
  play(() => {
    show = set_up(three_walls, :closed)
    for change in Replanning.all {
      expect show.secretary.send(show.replanning(layout => change.apply(edit layout))) fails e
        and e.message.starts_with("The vote is closed")
    }

    plan = show.overview().plan
    renamed = Edit.of(plan, Plan { ..plan, title: "Prentan" })
    expect show.secretary.send(Server.exhibitions.change(show.id, renamed)).title == "Prentan"
  })
}

test "of a close and a change of the walls that race, just one succeeds" {
  play(() => {
    show = set_up(three_walls, :voted)
    swapping = show.replanning(layout => layout.walls.swap(0, 2))
    simulate(only: [], () => {
      statuses = tasks.map_index(2, i => {
        if i == 0 {
          show.secretary.post_call(show.closing_vote()).status()
        } else {
          show.secretary.post_call(swapping).status()
        }
      })

      after = show.overview()
      expect (statuses[0] == 200) != (statuses[1] == 200)
      expect (after.stage is :closed) == (after.plan.layout == show.layout)
    })
  })
}

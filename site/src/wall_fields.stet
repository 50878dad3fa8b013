// The part of a plan's form that lists the walls.
import editing { Draft }
import icons { Icon }
import extra/sortable { Sortable }
import ../../share/measures { Layout, max_walls }
import ./layout { Field }

// `label` is what the row's controls are called by, as in "wall 3".
data WallRow { id: Int, at: Size, label: Text }

pub view WallFields(edit layout: Draft<Layout>, is_fixed: Bool) {
  live rows = List.filled_by(@layout.walls.size, at => WallRow {
    id: @layout.walls[at].id.value() else panic("a wall is given its id as it's added"),
    at,
    label: "wall {at + 1}",
  })

  <div class="stack" id="walls" role="group" aria-label="Walls">
    <hgroup>
      <h2>"Walls"</h2>
      <p>
        if is_fixed {
          "The vote is closed, so the walls and the gap can’t change."
        } else {
          "List each stretch between corners and doors. A tie goes to the earlier wall. To move one, drag its handle, or tap that and then its new place."
        }
      </p>
    </hgroup>
    if is_fixed {
      for row in @rows key row.id {
        <OneWallsFields layout={edit @layout} row={row} is_fixed/>
      }
    } else {
      <Sortable
        class="sortable-walls"
        items={@rows}
        id={row => row.id}
        name={row => row.label}
        label="The walls, in order"
        by_handle_only
        on.move={
          moved = @layout.walls.remove(value.from.index)
          @layout.walls.insert(value.to.index, moved)
        }
      >
        view row(row) { <OneWallsFields layout={edit @layout} row={row}/> }
      </Sortable>
      <div class="row">
        <button
          type="button"
          disabled={@rows.size >= max_walls}
          on.click={@layout.walls.add().id.set(Random.below(1 << 50))}
        >
          <Icon name={icons.plus}/>"Add a wall"
        </button>
        if @rows.size >= max_walls {
          <small class="muted">"{max_walls} walls is the most."</small>
        }
      </div>
    }
  </div>
}

view OneWallsFields(edit layout: Draft<Layout>, row: WallRow, is_fixed: Bool = false) {
  <div class="wall-fields" class.movable={not is_fixed}>
    <Field
      label="Name"
      aria-label="Name of {row.label}"
      value={edit @layout.walls[row.at].name}
      required
      disabled={is_fixed}
    />
    <Field
      label="Width (cm)"
      aria-label="Width (cm) of {row.label}"
      inputmode="numeric"
      value={edit @layout.walls[row.at].width}
      required
      disabled={is_fixed}
    />
    if not is_fixed {
      <button
        type="button"
        class="ghost icon"
        aria-label="Remove {row.label}"
        disabled={@layout.walls.size == 1}
        on.click={_ = @layout.walls.remove(row.at)}
      >
        <Icon name={icons.trash_2}/>
      </button>
    }
  </div>
}

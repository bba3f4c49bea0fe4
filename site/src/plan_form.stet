// The fields in which an organizer plans a trip.
import editing { Draft }
import icons { Icon }
import locale
import extra/sortable { Sortable }
import ../../share/plan { Plan, Stop }
import ./layout { Field }

pub view PlanFields(edit draft: Draft<Plan>) {
  <div class="card stack">
    <h2>"The game"</h2>
    <Field label="Opponent" value={edit @draft.opponent} required/>
    <div class="columns times">
      <Field label="Convoy sets off" type="datetime-local" value={edit @draft.departure} required/>
      <Field label="Kickoff" type="datetime-local" value={edit @draft.kickoff} required/>
    </div>
    <label>
      "Note for drivers"
      <textarea value={edit @draft.note} placeholder="Parking, tickets, roadworks…"></textarea>
    </label>
  </div>
  <div class="card stack">
    <hgroup>
      <h2>"The road"</h2>
      <p>
        "List the stops in order, ending with the ground. Give each the drive from the one before, so that the board can tell when a car has gone quiet."
      </p>
    </hgroup>
    <Field label="Meeting point" value={edit @draft.meeting_point} required/>
    <StopList draft={edit @draft}/>
  </div>
}

// A stop's place in the draft, for the sortable list.
data StopRow { id: Int, index: Int }

view StopList(edit draft: Draft<Plan>) {
  live rows = List.filled_by(@draft.stops.size, index => StopRow {
    id: @draft.stops[index].id.value() else 0,
    index,
  })

  live minutes = @draft.stops.sum(stop => stop.minutes.value() else 0)

  // A new stop goes in before the ground.
  fn add_stop() {
    @draft.stops.insert(@draft.stops.size - 1, blank_stop(Random.below(1 << 50)))
  }

  <Sortable
    items={@rows}
    id={row => row.id}
    name={row => stop_label(row.index, @rows.size)}
    label="Stops"
    by_handle_only
    on.move={@draft.stops.insert(value.to.index, @draft.stops.remove(value.from.index))}
  >
    view row(row) {
      label = stop_label(row.index, @rows.size)
      <div class="stop">
        <Field label={label} value={edit @draft.stops[row.index].name} required/>
        <Field
          label="Drive (min)"
          aria-label="Minutes to {label}"
          inputmode="numeric"
          value={edit @draft.stops[row.index].minutes}
          required
        />
        <button
          type="button"
          class="ghost icon"
          aria-label="Remove {label}"
          disabled={@rows.size == 1}
          on.click={_ = @draft.stops.remove(row.index)}
        >
          <Icon name={icons.x}/>
        </button>
      </div>
    }
  </Sortable>
  <div class="row">
    <button type="button" disabled={@rows.size >= 20} on.click={add_stop()}>
      <Icon name={icons.plus}/>"Add a stop"
    </button>
    <output class="end muted">"{locale.duration(1m * @minutes)} of driving"</output>
  </div>
}

fn stop_label(index: Int, count: Int) -> Text {
  if index == count - 1 { "The ground" } else { "Stop {index + 1}" }
}

pub fn blank_stop(id: Int) -> Draft<Stop> {
  var stop = Draft<Stop>.blank()
  stop.id.set(id)
  stop
}

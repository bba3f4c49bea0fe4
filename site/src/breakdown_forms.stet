// The dialogs in which a driver reports a breakdown and ends it, and the fields of a report.
import calls
import editing { Draft }
import widgets/dialog
import ../../share/breakdown { Place, Report, ReportForm, Spot }
import ../../share/car { Load }
import ../../share/plan { Plan }
import ../../src/board { ShownCar }
import ../../src/breakdowns
import ../../src/groups { Group }
import ../../src/trips { ShownTrip }
import ./car_forms { LoadFields }
import ./layout { Buttons, Field }

// Everyone in the car, on the road after their last stop.
fn likeliest_report(car: ShownCar) -> Report {
  Report {
    spot: Spot { position: max(0, car.standing.position), is_on_road: true },
    waiting: min(60, car.standing.load.people()),
  }
}

pub view ReportDialog(trip: ShownTrip, car: ShownCar, on.close) {
  var draft = Draft<ReportForm>.blank()
    .preset((edit new) => new.set(likeliest_report(car).as_form(trip.plan)))
  live route = calls.deciding_on(trip.plan.stop_ids())

  fn report(entered: ReportForm) {
    await Server.breakdowns.report(trip.id, car.driver, @route.seen, entered.as_report())
    on.close()
  }

  <dialog.Dialog aria-label="Report a breakdown" on.close={on.close()}>
    <h2>"Report a breakdown"</h2>
    <p class="muted">
      "Get everyone somewhere safe first. Other cars can't stop on a hard shoulder."
    </p>
    <form edits={edit @draft} key={car.driver} on.submit={await report(form)}>
      <ReportFields plan={trip.plan} car={car} draft={edit @draft}/>
      <Buttons label="Find us seats" on.cancel={on.close()}/>
    </form>
  </dialog.Dialog>
}

// Any children are drawn with the place, below its fields.
pub view ReportFields(plan: Plan, car: ShownCar, edit draft: Draft<ReportForm>, children: view()) {
  live spots = spots_open_to(plan, car)

  <div class="stack" form-part={edit @draft.place}>
    // allow(old-index): the list always has just this one place.
    <PlaceFields plan={plan} spots={@spots} place={edit @draft.place[0]}/>
    children()
  </div>
  <Field
    label="How many are waiting for a ride?"
    type="number"
    value={edit @draft.waiting}
    required
  />
  <label>
    "How will drivers find you?"
    <textarea
      value={edit @draft.directions}
      placeholder="Lay-by just after junction 36, by the burger van"
    ></textarea>
  </label>
}

view PlaceFields(plan: Plan, spots: List<Spot>, edit place: Draft<Place>) {
  // A check-in or a change of route may take the chosen place off the list.
  live chosen = spots.find_where(spot => spot == @place.spot.value()) else -1

  <label>
    "Where are you waiting?"
    <select
      value={@chosen}
      on.change={@place.set(Place { spot: spots[value], minutes_past: none })}
    >
      if @chosen < 0 { <option value={-1} disabled>"Choose a place"</option> }
      for i, spot in spots key i { <option value={i}>{spot.describe(plan)}</option> }
    </select>
  </label>
  if @place.spot.value()?.is_on_road == true {
    <Field
      label="How many minutes' drive past the stop? (optional)"
      type="number"
      value={edit @place.minutes_past}
    />
  }
}

// A group can't be behind its own car's last check-in, or at the ground.
pub fn spots_open_to(plan: Plan, car: ShownCar) -> List<Spot> {
  var spots = List<Spot>()
  for position in max(0, car.standing.position)..plan.ground() {
    spots.push(Spot { position, is_on_road: false })
    spots.push(Spot { position, is_on_road: true })
  }

  spots
}

pub view ResumeDialog(trip_id: Text, car: ShownCar, group: Group, on.close) {
  // Those who have been picked up have left their seats empty.
  live gone = min(car.standing.load.passengers, group.rescues.sum(rescue => rescue.fans))
  live waiting = calls.deciding_on(Int(group.report.waiting))

  <dialog.Dialog aria-label="Moving again" on.close={on.close()}>
    <h2>"Moving again"</h2>
    <p class="muted">"Any pickups that are on their way to you will be called off."</p>
    <ResumeForm
      key={@gone}
      before={car.standing.load}
      gone={@gone}
      on.resume={
        await Server.breakdowns.resume(
          trip_id, car.driver, group.request.breakdown_id, @waiting.seen, value,
        )
        on.close()
      }
      on.cancel={on.close()}
    />
  </dialog.Dialog>
}

// Draw this with a key, so that it starts over whenever more have gone.
view ResumeForm(before: Load, gone: Int, on.resume: Load, on.cancel) {
  var passengers: Int = before.passengers - gone
  var empty_seats: Int = before.empty_seats + gone

  <form on.submit={await on.resume(Load { passengers: @passengers, empty_seats: @empty_seats })}>
    <LoadFields passengers={edit @passengers} empty_seats={edit @empty_seats}/>
    <Buttons label="Rejoin the convoy" on.cancel={on.cancel()}/>
  </form>
}

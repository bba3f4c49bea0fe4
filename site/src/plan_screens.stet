// The screens on which an organizer plans a trip, and changes or deletes it.
import calls
import editing { Draft }
import router
import widgets/dialog
import ../../share/plan { Plan }
import ../../src/trips { ShownTrip }
import ./layout { Buttons, Shell }
import ./plan_form { PlanFields, blank_stop }
import ./trip_header { TripHeader }

view NewTrip() at "/new-trip" in Shell {
  var draft = Draft<Plan>.blank().preset((edit new) => {
    new.stops.push(blank_stop(1))
    new.stops.push(blank_stop(2))
  })

  <title>"Plan a trip"</title>
  <form
    class="form-page"
    edits={edit @draft}
    key={1}
    on.submit={
      id = await Server.trips.create(form)
      router.push("/trips/{id}/travelers")
    }
  >
    <h1>"Plan a trip"</h1>
    <PlanFields draft={edit @draft}/>
    <Buttons label="Create the board" on.cancel={router.push("/")}/>
  </form>
}

view EditTrip(trip_id: Text) at "/trips/{trip_id}/plan" in Shell {
  live trip = await Server.trips.get(trip_id)

  <TripHeader trip={@trip}/>
  <div class="form-page stack">
    if not @trip.may_organize {
      <p class="empty">"Only an organizer can change the plan."</p>
    } else {
      if not @trip.is_over { <PlanEditor key={trip_id} trip={@trip}/> }
      <DeleteTrip trip={@trip}/>
    }
  </div>
}

view PlanEditor(trip: ShownTrip) {
  var draft = Draft.of(trip.plan)

  <form
    edits={edit @draft}
    key={trip.id}
    on.submit={
      await Server.trips.update(trip.id, form)
      router.push("/trips/{trip.id}")
    }
  >
    <PlanFields draft={edit @draft}/>
    <Buttons label="Save the plan" on.cancel={router.push("/trips/{trip.id}")}/>
  </form>
}

view DeleteTrip(trip: ShownTrip) {
  live decision = calls.deciding_on(trip.plan)

  fn delete() {
    if await dialog.confirm(
      "Delete the trip to {trip.plan.opponent}?",
      detail: "This can't be undone.",
      accept: "Delete",
      is_destructive: true,
    ) {
      await Server.trips.delete(trip.id, @decision.seen)
      router.push("/")
    }
  }

  <div class="card heading">
    <hgroup>
      <h2>"Delete this trip"</h2>
      <p>"Its cars, check-ins and phone numbers go with it."</p>
    </hgroup>
    <button class="hazard" on.click={await delete()}>"Delete trip"</button>
  </div>
}

// The screen on which an organizer plans a trip.
import editing { Draft }
import router
import ../../share/plan { Plan }
import ../../src/trips
import ./layout { Buttons, Shell }
import ./plan_form { PlanFields, blank_stop }

view NewTrip() at "/new-trip" in Shell {
  var draft = Draft<Plan>.blank().preset((edit new) => {
    new.stops.push(blank_stop(1))
    new.stops.push(blank_stop(2))
  })

  <title>"Plan a trip"</title>
  <form
    class="form-page"
    edits={edit @draft}
    key={1}
    on.submit={
      id = await Server.trips.create(form)
      router.push("/trips/{id}/travelers")
    }
  >
    <h1>"Plan a trip"</h1>
    <PlanFields draft={edit @draft}/>
    <Buttons label="Create the board" on.cancel={router.push("/")}/>
  </form>
}

// A trip's main screen.
import ../../src/board { Totals }
import ../../src/trips
import ./car_forms { AddCarForm }
import ./car_panel { CarPanel }
import ./group_card { GroupCard }
import ./latest { Latest }
import ./layout { Shell }
import ./road { Road }
import ./trip_header { TripHeader }

view BoardScreen(trip_id: Text) at "/trips/{trip_id}" in Shell {
  live trip = await Server.trips.get(trip_id)
  live shown = await Server.board.get(trip_id)
  live events = await Server.board.latest(trip_id)
  live my_car = @shown.cars.first_where(car => car.is_mine)

  <TripHeader trip={@trip}/>
  <Figures totals={@shown.totals}/>
  <div class="board">
    <div class="stack">
      for group in @shown.groups if group.report.waiting > 0 {
        <GroupCard trip={@trip} board={@shown} group={group}/>
      }
      if not @trip.plan.note.is_blank() { <p class="note">{@trip.plan.note}</p> }
      if not @trip.is_over {
        <div class="card">
          if @my_car is some(car) {
            <CarPanel trip={@trip} car={car}/>
          } else {
            <JoinTheConvoy trip_id={trip_id}/>
          }
        </div>
      }
      for group in @shown.groups if group.report.waiting == 0 {
        <GroupCard trip={@trip} board={@shown} group={group}/>
      }
    </div>
    <div class="stack">
      <h2>"The road"</h2>
      <Road plan={@trip.plan} board={@shown}/>
    </div>
    <div class="stack"><Latest events={@events} kickoff={@trip.plan.kickoff}/></div>
  </div>
}

view Figures(totals: Totals) {
  <dl class="figures">
    <div class.urgent={totals.needing_ride > 0}>
      <dt>"Need a ride"</dt><dd>"{totals.needing_ride}"</dd>
    </div>
    <div class.caution={totals.awaiting_pickup > 0}>
      <dt>"Pickup coming"</dt><dd>"{totals.awaiting_pickup}"</dd>
    </div>
    <div><dt>"Rescued"</dt><dd>"{totals.rescued}"</dd></div>
    <div class.caution={totals.quiet_cars > 0}>
      <dt>"Quiet cars"</dt><dd>"{totals.quiet_cars}"</dd>
    </div>
    <div><dt>"Free seats"</dt><dd>"{totals.seats_on_the_road}"</dd></div>
    <div>
      <dt>"At the ground"</dt><dd>"{totals.at_the_ground}" <small>" of {totals.fans}"</small></dd>
    </div>
  </dl>
}

view JoinTheConvoy(trip_id: Text) {
  var is_driving = false

  <div class="stack">
    <hgroup>
      <h2>"Are you driving?"</h2>
      <p>"Add your car to check in at the stops. Passengers can just follow along."</p>
    </hgroup>
    if @is_driving {
      <AddCarForm trip_id={trip_id}/>
    } else {
      <button on.click={@is_driving = true}>"I'm driving"</button>
    }
  </div>
}

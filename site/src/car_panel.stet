// All that a driver can do with their car.
import calls
import icons { Icon }
import widgets/dialog
import widgets/menus
import ../../share/car { Load }
import ../../src/board { ShownCar }
import ../../src/cars
import ../../src/trips { ShownTrip }
import ./breakdown_forms { ReportDialog }
import ./car_forms { CheckInForm, DetailsDialog }
import ./car_parts { StatusBadge, describe_latest_check_in }

pub view CarPanel(trip: ShownTrip, car: ShownCar) {
  // Someone else's check-in moves the form on to the next stop, so a press is then stopped once.
  live decision = calls.deciding_on(car.standing)
  var is_reporting = false

  <div class="stack car-panel">
    <div class="heading">
      <hgroup>
        <h2>
          if car.is_mine { "Your car" } else { "{car.name}'s car" }
        </h2>
        <p>{car.details.description}</p>
      </hgroup>
      <StatusBadge status={car.status}/>
      <CarMenu trip_id={trip.id} car={car}/>
    </div>
    <div class="row">
      <p>{describe_latest_check_in(trip.plan, car)}</p>
      if car.can_undo {
        <button
          class="link"
          aria-label="Undo check-in"
          on.click={await Server.cars.undo_check_in(trip.id, @decision.seen)}
        >
          "Undo"
        </button>
      }
    </div>
    match car.status {
      :arrived => <p class="alert success">"At the ground. Enjoy the game!"</p>
      :broken_down => <p class="muted">"It can check in again once it's moving."</p>
      else => {
        if car.must_check_in {
          <p class="alert warning">
            "This car won't be asked for seats until it checks in at the last stop that it reached."
          </p>
        }
        <CheckInForm key={check_in_key(trip, car)} trip={trip} car={car} seen={@decision.seen}/>
        <div class="actions">
          <button class="hazard" on.click={@is_reporting = true}>
            <Icon name={icons.triangle_alert}/>"Report a breakdown"
          </button>
        </div>
      }
    }
    if @is_reporting {
      <ReportDialog trip={trip} car={car} on.close={@is_reporting = false}/>
    }
  </div>
}

// All that the check-in form starts from.
fn check_in_key(trip: ShownTrip, car: ShownCar) -> Text {
  Load { passengers, empty_seats } = car.standing.load
  "{car.standing.position} {passengers} {empty_seats} {trip.plan.stop_ids()}"
}

view CarMenu(trip_id: Text, car: ShownCar) {
  live decision = calls.deciding_on(car.standing)
  var is_editing = false

  fn remove() {
    detail = "Its check-ins go too, and any fans that it was fetching will need a ride again."
    if await dialog.confirm(
      "Take this car off the board?",
      detail: detail,
      accept: "Take it off",
      is_destructive: true,
    ) {
      await Server.cars.remove(trip_id, @decision.seen)
    }
  }

  <menus.Menu aria-label="More for this car" class="ghost icon">
    view label() { <Icon name={icons.ellipsis}/> }
    <menus.MenuItem on.click={@is_editing = true}>"Change car or phone"</menus.MenuItem>
    <menus.MenuItem on.click={await remove()}>"Take off the board"</menus.MenuItem>
  </menus.Menu>
  if @is_editing {
    <DetailsDialog trip_id={trip_id} car={car} on.close={@is_editing = false}/>
  }
}

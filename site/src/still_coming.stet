// The answer that an overdue driver may give, or an organizer for them.
import calls
import ../../src/board { ShownCar }
import ../../src/groups { Group }
import ../../src/pickups

pub fn may_say_still_coming(group: Group, car: ShownCar) -> Bool {
  car.may_act and group.overdue.has(car.driver)
}

pub view StillComing(trip_id: Text, group: Group, car: ShownCar) {
  live request = calls.deciding_on(group.request)

  <button
    aria-label={if not car.is_mine { "Still coming: {car.name}" }}
    on.click={await Server.pickups.still_coming(trip_id, car.driver, @request.seen)}
  >
    "Still coming"
  </button>
}

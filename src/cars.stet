// What a driver does with their car on an ordinary day.
import calls { Edit, Seen }
import server/backend { Now, Tx, User }
import ../share/car { Details, Load }
import ./access
import ./changes
import ./convoy { Car, Convoy }
import ./state { State, Traveler }

// A car as its driver saw it when they pressed a button. If fans have since been confirmed aboard,
// a check-in with the old numbers would put their seats back on offer, so it's refused.
pub data Standing { driver: Text, position: Int, load: Load }

pub fn standing_of(driver: Str, car: Car) -> Standing {
  Standing { driver, position: car.position(), load: car.load }
}

fn check_standing(fleet: Convoy, seen: Seen<Standing>) {
  driver = seen.value.driver
  seen.check_unchanged(
    standing_of(driver, fleet.car(driver)),
    message: "This car's stop or numbers have just changed. Check them, and try again.",
  )
}

export mutation add(
  user: User,
  edit db: State,
  now: Now,
  trip_id: Text,
  details: Details,
  load: Load,
) {
  viewer = access.viewer(db, user, trip_id)
  changes.make(edit db, viewer, now, fleet => fleet.add_car(user.id, details, load, now))

  // An organizer may not have joined.
  if not db.travelers.has((trip_id, user.id)) {
    db.travelers.insert((trip_id, user.id), Traveler { joined_at: now })
  }
}

export mutation describe(
  user: User,
  edit db: State,
  edit tx: Tx,
  trip_id: Text,
  driver: Text,
  change: Edit<Details>,
) -> Details {
  viewer = access.viewer_acting_for(db, user, trip_id, driver)

  // This comes first, or the refusal would tell a right guess at the number from a wrong one.
  access.check_not_over(viewer.plan, tx.now)
  details = change.over(viewer.convoy(db).car(driver).details)
  changes.make(edit db, viewer, tx.now, fleet => fleet.describe_car(driver, details))

  // A reply is otherwise kept for repeats, which may come after the trip is over.
  if not details.phone.is_blank() { tx.mark_response_secret() }
  details
}

export mutation remove(user: User, edit db: State, now: Now, trip_id: Text, seen: Seen<Standing>) {
  driver = seen.value.driver
  viewer = access.viewer_acting_for(db, user, trip_id, driver)
  changes.make(edit db, viewer, now, fleet => {
    check_standing(fleet, seen)
    fleet.remove_car(driver)
  })
}

// This goes by the stop's id, since an organizer may have just put another stop in its position.
// The meeting point has none.
export mutation check_in(
  user: User,
  edit db: State,
  now: Now,
  trip_id: Text,
  seen: Seen<Standing>,
  stop_id: Int?,
  load: Load,
) {
  driver = seen.value.driver
  viewer = access.viewer_acting_for(db, user, trip_id, driver)
  position =
    viewer.plan.position_of(stop_id) else fail calls.invalid("That stop is no longer on the route.")
  changes.make(edit db, viewer, now, fleet => {
    check_standing(fleet, seen)
    fleet.check_in(driver, position, load, now)
  })
}

export mutation update_load(
  user: User,
  edit db: State,
  now: Now,
  trip_id: Text,
  seen: Seen<Standing>,
  load: Load,
) {
  driver = seen.value.driver
  viewer = access.viewer_acting_for(db, user, trip_id, driver)
  changes.make(edit db, viewer, now, fleet => {
    check_standing(fleet, seen)
    fleet.update_load(driver, load, now)
  })
}

export mutation undo_check_in(
  user: User,
  edit db: State,
  now: Now,
  trip_id: Text,
  seen: Seen<Standing>,
) {
  driver = seen.value.driver
  viewer = access.viewer_acting_for(db, user, trip_id, driver)
  changes.make(edit db, viewer, now, fleet => {
    check_standing(fleet, seen)
    fleet.undo_check_in(driver, now)
  })
}

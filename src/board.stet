// What everyone on a trip sees of its convoy.
import server/backend { Now, User }
import ../share/car { Details }
import ./access { Viewer }
import ./account
import ./cars { Standing }
import ./convoy { Car, CheckIn, Convoy }
import ./groups { Group }
import ./progress { Status }
import ./state { EventKind, State }

pub data ShownCar {
  key driver: Text,
  name: Text,
  details: Details,
  standing: Standing,
  free_seats: Int,
  status: Status,
  check_ins: List<CheckIn>,
  heard_at: Moment,
  arrival: Moment?,
  is_mine: Bool,
  may_act: Bool,
  can_undo: Bool,
}

// `fans` counts everyone on the trip's roads or at its ground, with the drivers.
pub data Totals {
  needing_ride: Int,
  awaiting_pickup: Int,
  rescued: Int,
  quiet_cars: Int,
  seats_on_the_road: Int,
  at_the_ground: Int,
  fans: Int,
}

// The cars that are furthest along come first.
pub data Board { cars: List<ShownCar>, groups: List<Group>, totals: Totals }

export query get(user: User, db: State, now: Now, trip_id: Text) -> Board {
  viewer = access.viewer(db, user, trip_id)
  fleet = viewer.convoy(db)
  var shown = fleet.cars.map((driver, car) => show_car(db, viewer, fleet, driver, car, now))
  shown.sort_by(car => -car.standing.position)
  Board { cars: shown, groups: groups.list(db, viewer, fleet, now), totals: add_up(fleet, shown) }
}

fn show_car(
  db: State,
  viewer: Viewer,
  fleet: Convoy,
  driver: Str,
  car: Car,
  now: Moment,
) -> ShownCar {
  status = progress.status(viewer.plan, fleet, driver, now)
  may_act = viewer.may_act_for(driver) and not viewer.plan.is_over(now)
  ShownCar {
    driver,
    name: account.name_of(db, driver),
    details: car.details,
    standing: cars.standing_of(driver, car),
    free_seats: if status is :broken_down { 0 } else { fleet.free_seats(driver) },
    status,
    check_ins: car.check_ins,
    heard_at: car.heard_at,
    arrival: if status is :on_the_way | :arrived {
      progress.arrival(viewer.plan, car)
    } else {
      none
    },
    is_mine: driver == viewer.user_id,
    may_act,
    can_undo: may_act and status is not :broken_down and car.can_undo_check_in(now),
  }
}

fn add_up(fleet: Convoy, shown: [ShownCar]) -> Totals {
  Totals {
    needing_ride: fleet.breakdowns.keys().sum(driver => fleet.needing_ride(driver)),
    awaiting_pickup: fleet.pickups.sum(pickup => Int(pickup.fans)),
    rescued: fleet.rescues.sum(rescue => Int(rescue.fans)),
    quiet_cars: shown.count(car => car.status is :quiet),
    seats_on_the_road: shown.filter(car => car.status is not :arrived).sum(car => car.free_seats),
    at_the_ground: shown
      .filter(car => car.status is :arrived)
      .sum(car => car.standing.load.people()),
    fans: shown.sum(
      car => fleet.breakdowns.get(car.driver)?.report.waiting else car.standing.load.people()
    ),
  }
}

pub data ShownEvent { key number: Int, at: Moment, kind: EventKind, text: Text, by: Text? }

export query latest(user: User, db: State, trip_id: Text) -> List<ShownEvent> {
  access.viewer(db, user, trip_id).latest_events(db, 100).map(((number, event)) => ShownEvent {
    number,
    at: event.at,
    kind: event.kind,
    text: event.text,
    by: event.by.map(id => account.name_of(db, id)),
  })
}

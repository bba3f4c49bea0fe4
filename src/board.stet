// What everyone on a trip sees of its convoy.
import server/backend { Now, User }
import ../share/car { Details }
import ../share/plan { Plan }
import ./access { Viewer }
import ./account
import ./cars { Standing }
import ./convoy { Car, CheckIn, Convoy }
import ./groups { Group }
import ./progress { Status }
import ./state { Event, EventKind, State }

pub data ShownCar {
  key driver: Text,
  name: Text,
  details: Details,
  standing: Standing,
  free_seats: Int,
  status: Status,
  check_ins: List<CheckIn>,
  heard_at: Moment,
  arrival: Moment?,
  is_mine: Bool,
  may_act: Bool,
  can_undo: Bool,
  must_check_in: Bool,
}

// `fans` counts everyone on the trip's roads or at its ground, with the drivers.
pub data Totals {
  needing_ride: Int,
  awaiting_pickup: Int,
  rescued: Int,
  quiet_cars: Int,
  seats_on_the_road: Int,
  at_the_ground: Int,
  fans: Int,
}

// The cars that are furthest along come first.
pub data Board { cars: List<ShownCar>, groups: List<Group>, totals: Totals }

export query get(user: User, db: State, now: Now, trip_id: Text) -> Board {
  claim if succeeds {
    access.viewer(db, user, trip_id) returns asking
      and shows_every_car(result.cars, asking.plan, asking.convoy(db), now)
      and groups.shows_every_group(result.groups, asking.plan, asking.convoy(db), now)
      and adds_up(result.totals, asking.convoy(db), result.cars)
  }

  viewer = access.viewer(db, user, trip_id)
  fleet = viewer.convoy(db)
  shown = show_cars(db, viewer, fleet, now)
  Board { cars: shown, groups: groups.list(db, viewer, fleet, now), totals: add_up(fleet, shown) }
}

fn show_cars(db: State, viewer: Viewer, fleet: Convoy, now: Moment) -> List<ShownCar> {
  claim shows_every_car(result, viewer.plan, fleet, now)

  var shown = fleet.cars.map((driver, car) => show_car(db, viewer, fleet, driver, car, now))
  shown.sort_by(car => -car.standing.position)
  shown
}

fn show_car(
  db: State,
  viewer: Viewer,
  fleet: Convoy,
  driver: Str,
  car: Car,
  now: Moment,
) -> ShownCar {
  proved require fleet.cars.get(driver) == car
  claim result.driver == driver and is_true_to_car(result, viewer.plan, fleet, now)

  status = progress.status(viewer.plan, fleet, driver, now)
  is_over = viewer.plan.is_over(now)
  may_act = viewer.may_act_for(driver) and not is_over
  ShownCar {
    driver,
    name: account.name_of(db, driver),
    details: if is_over { Details { ..car.details, phone: "" } } else { car.details },
    standing: cars.standing_of(driver, car),
    free_seats: if status is :broken_down { 0 } else { fleet.free_seats(driver) },
    status,
    check_ins: car.check_ins,
    heard_at: car.heard_at,
    arrival: if status is :on_the_way | :arrived {
      progress.arrival(viewer.plan, car)
    } else {
      none
    },
    is_mine: driver == viewer.user_id,
    may_act,
    can_undo: may_act and status is not :broken_down and car.can_undo_check_in(now),
    must_check_in: fleet.must_check_in(driver),
  }
}

fn add_up(fleet: Convoy, shown: [ShownCar]) -> Totals {
  claim adds_up(result, fleet, shown)

  proof filter_sum(shown, car => car.status is not :arrived, car => car.free_seats)
  proof filter_sum(shown, car => car.status is :arrived, car => car.standing.load.people())
  Totals {
    needing_ride: fleet.fans_needing_ride(),
    awaiting_pickup: fleet.pickups.sum(pickup => Int(pickup.fans)),
    rescued: fleet.rescues.sum(rescue => Int(rescue.fans)),
    quiet_cars: shown.count(car => car.status is :quiet),
    seats_on_the_road: shown.filter(car => car.status is not :arrived).sum(car => car.free_seats),
    at_the_ground: shown
      .filter(car => car.status is :arrived)
      .sum(car => car.standing.load.people()),
    fans: shown.sum(
      car => fleet.breakdowns.get(car.driver)?.report.waiting else car.standing.load.people()
    ),
  }
}

// Each car is on the board once.
spec fn shows_every_car(shown: [ShownCar], plan: Plan, fleet: Convoy, now: Moment) -> Bool {
  shown.size == fleet.cars.size
    and (every driver, _ in fleet.cars { shown.any(car => car.driver == driver) })
    and (every car in shown { is_true_to_car(car, plan, fleet, now) })
}

// It has the driver's number until the trip is over, and then nobody is given that.
spec fn is_true_to_car(shown: ShownCar, plan: Plan, fleet: Convoy, now: Moment) -> Bool {
  car = fleet.cars.get(shown.driver) else return false
  unpromised = car.load.empty_seats - convoy.promised_by(fleet.pickups, shown.driver)
  shown.status == progress.expected_status(plan, fleet, shown.driver, now)
    and shown.details.description == car.details.description
    and if now < plan.kickoff + 12h {
      shown.details.phone == car.details.phone
    } else {
      shown.details.phone == ""
    }
    and shown.check_ins == car.check_ins
    and shown.standing.position == car.position()
    and shown.standing.load == car.load
    and shown.free_seats == if fleet.breakdowns.has(shown.driver) { 0 } else { unpromised }
}

// Every fan at the roadside is counted once: as needing a ride, or as having a car coming.
spec fn adds_up(totals: Totals, fleet: Convoy, shown: [ShownCar]) -> Bool {
  totals.needing_ride + totals.awaiting_pickup
      == fleet.breakdowns.values().sum(it => Int(it.report.waiting))
    and totals.awaiting_pickup == fleet.pickups.sum(pickup => Int(pickup.fans))
    and totals.rescued == fleet.rescues.sum(rescue => Int(rescue.fans))
    and totals.quiet_cars == shown.count(car => car.status is :quiet)
    and totals.seats_on_the_road
      == shown.sum(car => if car.status is :arrived { 0 } else { car.free_seats })
    and totals.at_the_ground
      == shown.sum(car => if car.status is :arrived { car.standing.load.passengers + 1 } else { 0 })
    and totals.fans == shown.sum(car => if fleet.breakdowns.get(car.driver) is some(breakdown) {
      Int(breakdown.report.waiting)
    } else {
      car.standing.load.passengers + 1
    })
}

pub data ShownEvent { key number: Int, at: Moment, kind: EventKind, text: Text, by: Text? }

export query latest(user: User, db: State, now: Now, trip_id: Text) -> List<ShownEvent> {
  claim if succeeds {
    access.viewer(db, user, trip_id) returns asking
      and shows_log(result, asking.latest_events(db, 100), asking.plan, now)
  }

  viewer = access.viewer(db, user, trip_id)
  is_over = viewer.plan.is_over(now)
  viewer.latest_events(db, 100).map(((number, event)) => ShownEvent {
    number,
    at: event.at,
    kind: event.kind,
    text: if not is_over and event.phone is some(phone) {
      "{event.text} Ring {phone}."
    } else {
      event.text
    },
    by: event.by.map(id => account.name_of(db, id)),
  })
}

// Each line reads as it was saved, whatever has become of its car. It ends with its number until
// the trip is over, and then nobody is given that.
spec fn shows_log(shown: [ShownEvent], saved: [(Int, Event)], plan: Plan, now: Moment) -> Bool {
  shown.size == saved.size
    and (every i in 0..saved.size {
      if now < plan.kickoff + 12h and saved[i].1.phone is some(phone) {
        shown[i].text == "{saved[i].1.text} Ring {phone}."
      } else {
        shown[i].text == saved[i].1.text
      }
    })
}

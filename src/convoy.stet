// The cars on one trip, and all that can happen to them. Nothing here knows who is asking, or reads
// a clock. Only this module can change a Convoy, so its claims hold for every caller.
must only panic explicitly

part convoy/breakdowns
part convoy/driving
part convoy/pickups
part convoy/specs

import calls
import server/store
import ../share/breakdown { Fans, MinutesPast, Report, Spot, ask_about_promises }
import ../share/car { Details, Load }
import ../share/plan { Plan }
import ./convoy_rules

pub data CheckIn { position: Size, at: Moment }

// Where a car was known to be. Unlike a check-in, that may be on the road between two stops.
pub data Sighting { spot: Spot, at: Moment, minutes_past: MinutesPast? = none }

// `check_ins` is in the order of the road, and a car may skip a stop. `heard_at` is when anyone
// last reported for it. The first `settled` check-ins can't be taken back. `sighting` is from its
// latest pickup or repair.
pub data Car {
  details: Details,
  load: Load,
  heard_at: Moment,
  check_ins: List<CheckIn> = [],
  settled: Size = 0,
  sighting: Sighting? = none,
}

// The position of a car that hasn't checked in anywhere, which is behind every stop.
pub const not_set_off = -1

// The furthest stop where it has checked in.
pub fn Car.position(self) -> Int {
  claim every check_in in @check_ins { check_in.position <= result }
  claim result == not_set_off or (any check_in in @check_ins { check_in.position == result })

  var furthest = not_set_off
  for check_in in @check_ins { furthest = max(furthest, check_in.position) }
  furthest
}

// The latest word on where it is, from a check-in, a pickup or a repair.
pub fn Car.last_seen(self) -> Sighting? {
  latest = try @check_ins.last()
  if @sighting is some(seen) and seen.spot.position == latest.position { return seen }
  Sighting { spot: Spot { position: latest.position, is_on_road: false }, at: latest.at }
}

// This is a fact, unlike the guess that `progress.has_probably_passed` makes. A car that checked in
// at the group's own stop, or at the one just before them, hasn't passed.
pub fn Car.has_passed(self, spot: Spot) -> Bool {
  claim result == not is_short_of(self, spot)

  @position() > spot.position or (@sighting is some(seen) and seen.spot.is_beyond(spot))
}

// `declined` lists the drivers who can't help, and so aren't proposed. `still_coming` has, by
// driver, when each last said that their car has yet to get here.
pub data Breakdown {
  id: Text,
  report: Report,
  reported_at: Moment,
  declined: List<Text> = [],
  still_coming: Map<Text, Moment> = Map(),
}

// Seats that one driver has promised to another's group, who aren't aboard yet.
pub data Pickup { rescuer: Text, stranded: Text, fans: Fans }

// Fans who were confirmed aboard.
pub data Rescue { breakdown_id: Text, rescuer: Text, fans: Fans, at: Moment }

// Someone drives at most one car on a trip, so a car and its breakdown go by the driver's id.
pub type Convoy {
  pub readonly cars: Map<Text, Car> = Map(),
  pub readonly breakdowns: Map<Text, Breakdown> = Map(),
  pub readonly pickups: List<Pickup> = [],
  pub readonly rescues: List<Rescue> = [],

  // The drivers who have had a car taken off the board after it had checked in or broken down.
  pub readonly left_midway: Set<Text> = Set(),
}
  // A car never promises more seats than it has empty.
  // allow(slow-guard): a convoy has dozens of cars, and only a few pickups at a time.
  claim every driver, car in @cars { promised_by(@pickups, driver) <= car.load.empty_seats }
  // A group is never promised more seats than it has fans waiting.
  // allow(slow-guard): as above.
  claim every driver, breakdown in @breakdowns {
    promised_to(@pickups, driver) <= breakdown.report.waiting
  }
  // Nobody is left waiting for a car that has left the convoy, broken down or passed them.
  claim every pickup in @pickups {
    @cars.get(pickup.rescuer) is some(car)
      and not @breakdowns.has(pickup.rescuer)
      and @breakdowns.get(pickup.stranded) is some(breakdown)
      and is_short_of(car, breakdown.report.spot)
  }
  // A stranded group never drops off the board with its car.
  claim every driver, _ in @breakdowns { @cars.has(driver) }
  // A car's check-ins go up the road, so its latest is its furthest. Only those that it has can
  // be settled.
  // allow(slow-guard): a route has 21 stops at most, with the meeting point.
  claim every _, car in @cars {
    goes_up_the_road(car.check_ins) and car.settled <= car.check_ins.size
  }
  // A check-in is never forgotten. The two methods that are let off each claim just what they drop.
  claim every method except [undo_check_in, remove_car] {
    every driver, was in old @cars {
      @cars.get(driver) is some(car)
        and (every check_in in was.check_ins { car.check_ins.has(check_in) })
        and car.settled >= was.settled
    }
  }
  // Nor is where a car was seen, until its next pickup or repair.
  claim every method except [confirm_aboard, resume, remove_car] {
    every driver, was in old @cars {
      @cars.get(driver) is some(car) and car.sighting == was.sighting
    }
  }
  // Nor is it forgotten that a car left midway. Only a removal adds to those, and claims when.
  claim every method except [remove_car] { identical(@left_midway, old @left_midway) }
  // Fans count as rescued only once they're confirmed aboard.
  claim every method except [confirm_aboard] { @rescues == old @rescues }
  // Nobody drops off the roadside unless they're confirmed aboard, their group gives a new number
  // or their car is moving again. Each of those three claims to leave the other groups alone.
  claim every method except [confirm_aboard, change_report, resume] {
    every driver, was in old @breakdowns { waiting(self, driver) == was.report.waiting }
  }
  // Seats are only promised by accepting.
  claim every method except [accept] {
    every rescuer: Text, stranded: Text {
      promised_between(@pickups, rescuer, stranded)
        <= promised_between(old @pickups, rescuer, stranded)
    }
  }
  // A promise stands until it's confirmed or called off, or its car can't fetch that group any
  // more.
  claim every method except [confirm_aboard, decline_or_call_off] {
    every rescuer: Text, stranded: Text { keeps_promise(old self, self, rescuer, stranded) }
  }
  // A change that's refused changes nothing.
  claim every method {
    if fails { identical(self, old self) }
  }

pub Convoy is store.Row

spec fn goes_up_the_road(check_ins: [CheckIn]) -> Bool {
  every later in 0..check_ins.size {
    every earlier in 0..later { check_ins[earlier].position < check_ins[later].position }
  }
}

pub fn Convoy.new() -> Convoy { Convoy {} }

pub fn Convoy.car(self, driver: Str) -> Car {
  @cars.get(driver) else fail calls.invalid("That car is no longer in the convoy.")
}

pub fn Convoy.breakdown(self, driver: Str) -> Breakdown {
  @breakdowns.get(driver) else fail calls.invalid("That car is no longer broken down.")
}

// A car that left midway and was added again may be beyond any group, until it says where it is.
pub fn Convoy.must_check_in(self, driver: Str) -> Bool {
  @left_midway.has(driver) and @cars.get(driver)?.check_ins.is_empty() == true
}

// When this driver last said that they have yet to get to this group, since it last moved.
pub fn Convoy.said_still_coming(self, rescuer: Str, stranded: Str) -> Moment? {
  (try @breakdowns.get(stranded)).still_coming.get(rescuer)
}

// ## The route

// Whether the route has the stop of every check-in, and the stop after every breakdown.
pub fn Convoy.is_on_route(self, plan: Plan) -> Bool {
  claim result
    == ((every _, car in @cars {
      every check_in in car.check_ins { check_in.position <= plan.ground() }
    }) and (every _, breakdown in @breakdowns { breakdown.report.spot.position < plan.ground() }))

  @cars.all((_, car) => car.position() <= plan.ground())
    and @breakdowns.all((_, breakdown) => breakdown.report.spot.next_stop() <= plan.ground())
}

// How many of the route's stops have to keep their places: each that a car has reached, and the
// next after a breakdown, or after a car that was last seen on the road.
pub fn Convoy.stops_held(self, plan: Plan) -> Int {
  claim result >= 0
  claim every _, car in @cars {
    every check_in in car.check_ins { check_in.position <= result }
  }

  claim every _, breakdown in @breakdowns { breakdown.report.spot.position < result }

  // No stop can be put behind a car, since it would then seem to be short of a group there.
  claim every _, car in @cars {
    every position in result..plan.ground() {
      not car.has_passed(Spot { position, is_on_road: false })
    }
  }

  // It doesn't hold a stop that the route doesn't have.
  claim if @is_on_route(plan) { result <= plan.ground() }

  var held = 0
  for _, breakdown in @breakdowns { held = max(held, breakdown.report.spot.next_stop()) }
  for _, car in @cars {
    held = max(held, car.position())
    if car.sighting is some(seen) { held = max(held, seen.last_stop_held(plan)) }
  }

  held
}

fn Sighting.last_stop_held(self, plan: Plan) -> Int {
  // An older trip's route may have been cut short behind a car on the road. That car counts as at
  // the ground, and there's no next stop for it to hold.
  if @spot.position >= plan.ground() { return plan.ground() }

  if @spot.is_on_road { @spot.next_stop() } else { @spot.position }
}

// ## Counting seats

pub fn promised_by(pickups: [Pickup], rescuer: Str) -> Int {
  pickups.sum(pickup => if pickup.rescuer == rescuer { Int(pickup.fans) } else { 0 })
}

pub fn promised_to(pickups: [Pickup], stranded: Str) -> Int {
  pickups.sum(pickup => if pickup.stranded == stranded { Int(pickup.fans) } else { 0 })
}

pub fn promised_between(pickups: [Pickup], rescuer: Str, stranded: Str) -> Int {
  pickups.sum(pickup => if pickup.is_between(rescuer, stranded) { Int(pickup.fans) } else { 0 })
}

fn Pickup.is_between(self, rescuer: Str, stranded: Str) -> Bool {
  @rescuer == rescuer and @stranded == stranded
}

// A car's empty seats, less those that it has promised.
pub fn Convoy.free_seats(self, driver: Str) -> Int {
  car = @cars.get(driver) else return 0
  car.load.empty_seats - promised_by(@pickups, driver)
}

// How many of a group have no car coming for them.
pub fn Convoy.needing_ride(self, stranded: Str) -> Int {
  breakdown = @breakdowns.get(stranded) else return 0
  breakdown.report.waiting - promised_to(@pickups, stranded)
}

// How many fans are at the roadside, in all the groups.
pub fn Convoy.fans_waiting(self) -> Int {
  @breakdowns.values().sum(breakdown => Int(breakdown.report.waiting))
}

// How many of those have no car coming for them.
pub fn Convoy.fans_needing_ride(self) -> Int {
  claim result
    == @breakdowns.values().sum(it => Int(it.report.waiting))
      - @pickups.sum(pickup => Int(pickup.fans))
  claim result >= 0

  proof each_promise_counts_once(@breakdowns.keys(), @pickups)
  proof sum_of_differences(
    @breakdowns.keys(),
    driver => waiting(self, driver),
    driver => promised_to(@pickups, driver),
  )
  prove @breakdowns.keys().sum(driver => waiting(self, driver))
    == @breakdowns.values().sum(it => Int(it.report.waiting))
  prove every driver in @breakdowns.keys() { 0 <= @needing_ride(driver) <= 60 }
  @breakdowns.keys().sum(driver => @needing_ride(driver))
}

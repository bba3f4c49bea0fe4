// How a car is getting on, going by its check-ins and the plan's driving times.
import ../share/breakdown { MinutesPast, Spot }
import ../share/plan { Plan }
import ./convoy { Car, Convoy, Sighting, not_set_off }

pub type Status = not_set_off | on_the_way | quiet | broken_down | arrived

// Allows for traffic, and for a coffee.
const grace = 20m

// How long after it's due with a group a car is still expected at any moment.
const slack = 10m

pub fn status(plan: Plan, fleet: Convoy, driver: Str, now: Moment) -> Status {
  claim result == expected_status(plan, fleet, driver, now)

  // Nobody is worried about for nothing: not before the convoy sets off, nor just after a word.
  claim if result is :quiet {
    now > plan.departure and fleet.cars.get(driver) is some(heard) and now - heard.heard_at > 20m
  }

  // And no car stays lost for ever. The longest leg that a plan may have is ten hours.
  claim if fleet.cars.get(driver) is some(heard)
      and now - max(heard.heard_at, plan.departure) > 11h {
    result is :quiet | :broken_down | :arrived
  }

  car = fleet.cars.get(driver) else panic("only a car in the convoy has a status")
  if fleet.breakdowns.has(driver) { return :broken_down }
  if car.position() == plan.ground() { return :arrived }
  if now > next_word_due(plan, car) + grace { return :quiet }
  if car.position() == not_set_off { :not_set_off } else { :on_the_way }
}

// The rule in NOTES.md, with its own numbers and without the code's helpers for time.
pub spec fn expected_status(plan: Plan, fleet: Convoy, driver: Str, now: Moment) -> Status? {
  car = try fleet.cars.get(driver)
  if fleet.breakdowns.has(driver) { return :broken_down }
  latest = car.check_ins.last()
  if latest?.position == plan.stops.size { return :arrived }

  leg_minutes = if latest is some(check_in) {
    Int((try plan.stops.get(check_in.position)).minutes)
  } else {
    0
  }

  silence = now.micros() - max(car.heard_at.micros(), plan.departure.micros())
  if silence > (leg_minutes + 20) * 60_000_000 { return :quiet }
  if latest is none { :not_set_off } else { :on_the_way }
}

// Any word from a car gives it the whole of its leg again, since it may only just have left. Time
// doesn't count until the convoy sets off, wherever the car is waiting for it.
fn next_word_due(plan: Plan, car: Car) -> Moment {
  position = car.position()
  leg = if position == not_set_off { 0s } else { plan.drive(position, position + 1) }
  max(car.heard_at, plan.departure) + leg
}

// When a car reached the ground, or should. It's none if the car hasn't set off.
pub fn arrival(plan: Plan, car: Car) -> Moment? {
  // An older trip's route may have been cut short, so the road on which it was seen may be gone.
  latest = try car.last_seen()
  if latest.spot.position == plan.ground() { return latest.at }
  reaching(plan, car, plan.ground(), 0)
}

// When a car should be this many minutes past a stop that it hasn't checked in beyond.
fn reaching(plan: Plan, car: Car, position: Int, minutes_past: Int) -> Moment? {
  Sighting { spot, at, minutes_past: given } = try car.last_seen()
  along = spot.minutes_along(plan, given)

  // A car that's early at the meeting point waits for the others.
  leaving = if spot.position == 0 and not spot.is_on_road { max(at, plan.departure) } else { at }
  if position == spot.position { return leaving + 1m * (minutes_past - along) }

  // A car that's heard from after it was due at the next stop is running at least that late.
  due_at_next = leaving + 1m * (plan.leg_after(spot.position) - along)
  max(due_at_next, car.heard_at) + plan.drive(spot.position + 1, position) + 1m * minutes_past
}

// ## When a car will be with a group

// It's none if the car hasn't set off, or has checked in beyond this stranded driver's group.
pub fn due(plan: Plan, fleet: Convoy, driver: Str, stranded: Str) -> Moment? {
  spec expected = expected_due(plan, fleet, driver, stranded)
  claim if result is some(at) { expected == some(at.micros()) } else { expected is none }

  (car, breakdown) = (try fleet.cars.get(driver), try fleet.breakdowns.get(stranded))
  position = breakdown.report.spot.position
  if car.position() > position { return none }
  by_the_plan = try reaching(plan, car, position, breakdown.report.minutes_along(plan))
  max(by_the_plan, fleet.said_still_coming(driver, stranded) else by_the_plan)
}

pub fn is_overdue(plan: Plan, fleet: Convoy, driver: Str, stranded: Str, now: Moment) -> Bool {
  claim result == should_be_overdue(plan, fleet, driver, stranded, now)

  due(plan, fleet, driver, stranded) is some(at) and now > at + slack
}

// A guess, unlike `Car.has_passed`. A car from further back is only late, since it would have
// checked in on the way.
pub fn has_probably_passed(
  plan: Plan,
  fleet: Convoy,
  driver: Str,
  stranded: Str,
  now: Moment,
) -> Bool {
  claim result == expected_probably_passed(plan, fleet, driver, stranded, now)

  // A driver's word is believed for ten minutes, whatever the plan says.
  claim if result and fleet.said_still_coming(driver, stranded) is some(said) { now - said > 10m }

  fleet.cars.get(driver)?.position() == fleet.breakdowns.get(stranded)?.report.spot.position
    and is_overdue(plan, fleet, driver, stranded, now)
}

// When a car should reach a group, and then the ground. It's late if that's after kickoff.
pub data Times { at_group: Moment, at_ground: Moment, is_late: Bool }

// There's no guess for a quiet car, or once the trip is over.
pub fn times(plan: Plan, fleet: Convoy, driver: Str, stranded: Str, now: Moment) -> Times? {
  claim are_right_times(result, plan, fleet, driver, stranded, now)

  // Nobody is told of a pickup in the past, or of reaching the ground before being picked up.
  claim if result is some(shown) { now <= shown.at_group <= shown.at_ground }

  at_group = max(try due(plan, fleet, driver, stranded), now)
  if plan.is_over(now) or status(plan, fleet, driver, now) is :quiet { return none }

  report = (try fleet.breakdowns.get(stranded)).report
  at_ground =
    at_group + (plan.drive(report.spot.position, plan.ground()) - 1m * report.minutes_along(plan))
  Times { at_group, at_ground, is_late: at_ground > plan.kickoff }
}

// ## The rules in NOTES.md for those times
// These measure every place from the meeting point, and count in microseconds. They use none of the
// code's helpers for time.

const minute = 60_000_000

// The drive from the meeting point to a spot, or none if it's on a leg that the route doesn't have.
spec fn drive_to(plan: Plan, spot: Spot, given: MinutesPast?) -> Int? {
  to_stop = drive_to_stop(plan, spot.position)
  if not spot.is_on_road { return to_stop }
  leg = Int((try plan.stops.get(spot.position)).minutes)
  past = match given {
    none => leg / 2
    some(number) => if number > leg { leg } else { Int(number) }
  }

  to_stop + past * minute
}

spec fn drive_to_stop(plan: Plan, position: Int) -> Int {
  plan.stops[..min(position, plan.stops.size)].sum(stop => Int(stop.minutes)) * minute
}

// A Moment stops at about 18,000 years either way.
spec fn as_moment(micros: Int) -> Int { max(-(1 << 59), min(micros, 1 << 59)) }

spec fn expected_due(plan: Plan, fleet: Convoy, driver: Str, stranded: Str) -> Int? {
  (car, breakdown) = (try fleet.cars.get(driver), try fleet.breakdowns.get(stranded))
  (seen, report) = (try car.last_seen(), breakdown.report)
  if seen.spot.position > report.spot.position { return none }
  to_car = try drive_to(plan, seen.spot, seen.minutes_past)
  to_group = try drive_to(plan, report.spot, report.minutes_past)

  drive = to_group - to_car
  var at = seen.at.micros() + drive
  if seen.spot == (Spot { position: 0, is_on_road: false }) {
    at = max(at, plan.departure.micros() + drive)
  }

  if report.spot.position > seen.spot.position {
    at = max(at, car.heard_at.micros() + to_group - drive_to_stop(plan, seen.spot.position + 1))
  }

  if breakdown.still_coming.get(driver) is some(said) { at = max(at, said.micros()) }
  as_moment(at)
}

// When a car is due, or now if that has passed. Cars that haven't set off are all alike.
pub spec fn expected_with_group(
  plan: Plan,
  fleet: Convoy,
  driver: Str,
  stranded: Str,
  now: Moment,
) -> Int {
  max(expected_due(plan, fleet, driver, stranded) else now.micros(), now.micros())
}

pub spec fn should_be_overdue(
  plan: Plan,
  fleet: Convoy,
  driver: Str,
  stranded: Str,
  now: Moment,
) -> Bool {
  expected_due(plan, fleet, driver, stranded) is some(at) and now.micros() - at > 10 * minute
}

pub spec fn expected_probably_passed(
  plan: Plan,
  fleet: Convoy,
  driver: Str,
  stranded: Str,
  now: Moment,
) -> Bool {
  fleet.cars.get(driver) is some(car)
    and car.check_ins.last() is some(latest)
    and fleet.breakdowns.get(stranded) is some(breakdown)
    and latest.position == breakdown.report.spot.position
    and should_be_overdue(plan, fleet, driver, stranded, now)
}

pub spec fn are_right_times(
  shown: Times?,
  plan: Plan,
  fleet: Convoy,
  driver: Str,
  stranded: Str,
  now: Moment,
) -> Bool {
  due_at = expected_due(plan, fleet, driver, stranded) else return shown is none
  if now >= plan.kickoff + 12h or expected_status(plan, fleet, driver, now) == some(:quiet) {
    return shown is none
  }

  shown is some(it)
    and fleet.breakdowns.get(stranded) is some(breakdown)
    and drive_to(plan, breakdown.report.spot, breakdown.report.minutes_past) is some(to_group)
    and it.at_group.micros() == max(due_at, now.micros())
    and it.at_ground.micros()
      == as_moment(it.at_group.micros() + drive_to_stop(plan, plan.stops.size) - to_group)
    and it.is_late == (it.at_ground > plan.kickoff)
}

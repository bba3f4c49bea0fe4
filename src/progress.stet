// How a car is getting on, going by its check-ins and the plan's driving times.
import ../share/plan { Plan }
import ./convoy { Car, Convoy, not_set_off }

pub type Status = not_set_off | on_the_way | quiet | broken_down | arrived

// Allows for traffic, and for a coffee.
const grace = 20m

pub fn status(plan: Plan, fleet: Convoy, driver: Str, now: Moment) -> Status {
  car = fleet.cars.get(driver) else panic("only a car in the convoy has a status")
  if fleet.breakdowns.has(driver) { return :broken_down }
  if car.position() == plan.ground() { return :arrived }
  if now > next_word_due(plan, car) + grace { return :quiet }
  if car.position() == not_set_off { :not_set_off } else { :on_the_way }
}

// Any word from a car gives it the whole of its leg again, since it may only just have left.
fn next_word_due(plan: Plan, car: Car) -> Moment {
  position = car.position()
  leg = if position == not_set_off { 0s } else { plan.drive(position, position + 1) }
  leaving(plan, position, car.heard_at) + leg
}

// A car that's early at the meeting point waits for the others.
fn leaving(plan: Plan, position: Int, at: Moment) -> Moment {
  if position <= 0 { max(at, plan.departure) } else { at }
}

// When a car reached the ground, or should. It's none if the car hasn't set off.
pub fn arrival(plan: Plan, car: Car) -> Moment? {
  latest = try car.check_ins.last()
  if latest.position == plan.ground() { return latest.at }

  // A car that's heard from after it was due at the next stop is running at least that late.
  next = latest.position + 1
  due_at_next = leaving(plan, latest.position, latest.at) + plan.drive(latest.position, next)
  max(due_at_next, car.heard_at) + plan.drive(next, plan.ground())
}

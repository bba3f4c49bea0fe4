// Joining the convoy, checking in along the road, and leaving.
part of convoy

// How long a driver has to take back a check-in at the wrong stop.
const time_to_undo = 10m

pub fn Convoy.add_car(edit self, driver: Str, details: Details, load: Load, now: Moment) {
  if @cars.has(driver) { fail calls.invalid("You already have a car in this convoy.") }
  @cars[driver] = Car { details, load, heard_at: now }
}

pub fn Convoy.describe_car(edit self, driver: Str, details: Details) {
  @cars[driver] = Car { ..@car(driver), details }
}

pub fn Convoy.remove_car(edit self, driver: Str) { @cars.retain((id, _) => id != driver) }

// A check-in only goes forward, so one that arrives late can't put a car back down the road.
pub fn Convoy.check_in(edit self, driver: Str, position: Size, load: Load, now: Moment) {
  var car = @car(driver)
  if position <= car.position() {
    fail calls.invalid("This car has already checked in there, or further up the road.")
  }

  car.check_ins.push(CheckIn { position, at: now })
  @cars[driver] = Car { ..car, load, heard_at: now }
}

// For news from between stops: that the numbers have changed, or just that all is well.
pub fn Convoy.update_load(edit self, driver: Str, load: Load, now: Moment) {
  @cars[driver] = Car { ..@car(driver), load, heard_at: now }
}

pub fn Car.can_undo_check_in(self, now: Moment) -> Bool {
  @check_ins.last() is some(latest) and now <= latest.at + time_to_undo
}

pub fn Convoy.undo_check_in(edit self, driver: Str, now: Moment) {
  var car = @car(driver)
  if not car.can_undo_check_in(now) {
    fail calls.invalid("A check-in can only be taken back within ten minutes.")
  }

  _ = car.check_ins.pop()
  @cars[driver] = car
}

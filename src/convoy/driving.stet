// Joining the convoy, checking in along the road, and leaving.
part of convoy

// How long a driver has to take back a check-in at the wrong stop.
const time_to_undo = 10m

pub fn Convoy.add_car(edit self, driver: Str, details: Details, load: Load, now: Moment) {
  claim succeeds == not (old @cars).has(driver)
  claim if succeeds { @cars.get(driver) == Car { details, load, heard_at: now } }
  claim changes_only_car(old self, self, driver)
  claim is_open_to(old self, self, driver)

  if @cars.has(driver) { fail calls.invalid("You already have a car in this convoy.") }
  @cars[driver] = Car { details, load, heard_at: now }
}

pub fn Convoy.describe_car(edit self, driver: Str, details: Details) {
  claim succeeds == (old @cars).has(driver)
  claim if (old @cars).get(driver) is some(was) { @cars.get(driver) == Car { ..was, details } }
  claim changes_only_car(old self, self, driver)
  claim is_open_to(old self, self, driver)

  @cars[driver] = Car { ..@car(driver), details }
}

pub fn Convoy.remove_car(edit self, driver: Str) {
  claim succeeds == (waiting(old self, driver) == 0)
  claim if succeeds { not @cars.has(driver) }
  claim if succeeds {
    @pickups == (old @pickups).filter(it => it.rescuer != driver)
  }

  // Its check-ins go, but not the fact that it had set off.
  spec had_set_off = old (@breakdowns.has(driver) or (@cars.get(driver)?.check_ins.size else 0) > 0)
  claim if succeeds {
    every id: Text {
      @left_midway.has(id) == ((old @left_midway).has(id) or (id == driver and had_set_off))
    }
  }

  claim keeps_other_cars(old self, self, driver) and keeps_other_groups(old self, self, driver)
  claim is_open_to(old self, self, driver)

  if @breakdowns.get(driver) is some(breakdown) and breakdown.report.waiting > 0 {
    fail calls.invalid("Fans from this car are still stranded, so it has to stay on the board.")
  }

  if @breakdowns.has(driver) or @cars.get(driver)?.check_ins.is_empty() == false {
    @left_midway.add(driver)
  }

  prove every it in @pickups { it.stranded != driver }
  @cars.retain((id, _) => id != driver)
  @breakdowns.retain((id, _) => id != driver)
  prove every it in @pickups {
    can_reach(@cars, @breakdowns, it.rescuer, it.stranded) == (it.rescuer != driver)
  }

  proof filter_same(
    @pickups,
    it => can_reach(@cars, @breakdowns, it.rescuer, it.stranded),
    it => it.rescuer != driver,
  )
  @pickups = still_possible(@pickups, @cars, @breakdowns)
}

// A check-in only goes forward, so one that arrives late can't put a car back down the road.
pub fn Convoy.check_in(edit self, driver: Str, position: Size, load: Load, now: Moment) {
  claim succeeds
    == old (is_still_to_come(self, driver, position - 1)
      and promised_by(@pickups, driver) <= load.empty_seats
      and (every it in @pickups {
        it.rescuer != driver or position <= spot_of_group(self, it.stranded).position
      }))

  claim if succeeds {
    (old @cars).get(driver) is some(was)
      and @cars.get(driver) is some(moved)
      and moved.check_ins == was.check_ins + [CheckIn { position, at: now }]
      and moved == Car { ..was, load, heard_at: now, check_ins: moved.check_ins }
  }

  claim changes_only_car(old self, self, driver)
  claim is_open_to(old self, self, driver)

  var car = @running_car(driver)
  if position <= car.position() {
    fail calls.invalid("This car has already checked in there, or further up the road.")
  }

  // Only the driver knows whether those fans got in, so the board doesn't guess.
  if @pickups.any(pickup => pickup.rescuer == driver and @is_behind(pickup.stranded, position)) {
    fail calls.invalid(
      "This car promised a pickup before that stop. First confirm that they're aboard, or call it off."
    )
  }

  @check_promises_fit(driver, load)
  car.check_ins.push(CheckIn { position, at: now })
  @cars[driver] = Car { ..car, load, heard_at: now }
}

fn Convoy.is_behind(self, stranded: Str, position: Int) -> Bool {
  @breakdowns.get(stranded) is some(breakdown) and breakdown.report.spot.position < position
}

fn Convoy.running_car(self, driver: Str) -> Car {
  if @breakdowns.has(driver) { fail calls.invalid("This car is marked as broken down.") }
  @car(driver)
}

fn Convoy.check_promises_fit(self, driver: Str, load: Load) {
  promised = promised_by(@pickups, driver)
  if load.empty_seats < promised {
    fail calls.invalid(
      "This car has promised {promised.with_noun("seat", "seats")} to stranded fans. Count those as empty, or call the pickup off."
    )
  }
}

// A pickup or a repair shows where a car is, as a check-in does. That's no slip, so it can't be
// undone.
fn Car.seen_at(edit self, spot: Spot, minutes_past: MinutesPast, now: Moment) {
  claim @load == old @load

  if spot.position > @position() {
    @check_ins.push(CheckIn { position: spot.position, at: now })
  }

  @sighting = Sighting { spot, at: now, minutes_past }
  @settled = @check_ins.size
  @heard_at = now
}

// For news from between stops: that the numbers have changed, or just that all is well.
pub fn Convoy.update_load(edit self, driver: Str, load: Load, now: Moment) {
  claim succeeds
    == old (@cars.has(driver)
      and not @breakdowns.has(driver)
      and promised_by(@pickups, driver) <= load.empty_seats)
  claim if succeeds {
    (old @cars).get(driver) is some(was) and @cars.get(driver) == Car { ..was, load, heard_at: now }
  }

  claim changes_only_car(old self, self, driver)
  claim is_open_to(old self, self, driver)

  car = @running_car(driver)
  @check_promises_fit(driver, load)
  @cars[driver] = Car { ..car, load, heard_at: now }
}

pub fn Car.can_undo_check_in(self, now: Moment) -> Bool {
  @check_ins.size > @settled
    and @check_ins.last() is some(latest)
    and now <= latest.at + time_to_undo
}

pub fn Convoy.undo_check_in(edit self, driver: Str, now: Moment) {
  // Only a running car's latest check-in goes, within ten minutes, and unless it's settled.
  claim succeeds
    == old (not @breakdowns.has(driver)
      and @cars.get(driver) is some(was)
      and was.check_ins.size > was.settled
      and now <= was.check_ins[was.check_ins.size - 1].at + 10m)
  claim if succeeds {
    (old @cars).get(driver) is some(was)
      and @cars.get(driver) is some(car)
      and car.check_ins == was.check_ins[..was.check_ins.size - 1]
      and car == Car { ..was, check_ins: car.check_ins }
  }

  claim changes_only_car(old self, self, driver)
  claim is_open_to(old self, self, driver)

  var car = @running_car(driver)
  if not car.can_undo_check_in(now) {
    fail calls.invalid(
      "A check-in can only be taken back within ten minutes, and not after a pickup or a repair."
    )
  }

  _ = car.check_ins.pop()
  @cars[driver] = car
}

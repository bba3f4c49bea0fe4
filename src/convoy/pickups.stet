// Promising seats to a stranded group, and keeping that promise or taking it back.
part of convoy

// Whether a car is running, and hasn't passed a group.
pub fn Convoy.can_reach(self, rescuer: Str, stranded: Str) -> Bool {
  can_reach(@cars, @breakdowns, rescuer, stranded)
}

fn can_reach(
  cars: Map<Text, Car>,
  breakdowns: Map<Text, Breakdown>,
  rescuer: Str,
  stranded: Str,
) -> Bool {
  cars.get(rescuer) is some(car)
    and not breakdowns.has(rescuer)
    and breakdowns.get(stranded) is some(breakdown)
    and not car.has_passed(breakdown.report.spot)
}

// Leaves out the pickups that can't happen any more, so that their fans show as needing a ride.
fn still_possible(
  pickups: [Pickup],
  cars: Map<Text, Car>,
  breakdowns: Map<Text, Breakdown>,
) -> List<Pickup> {
  claim every driver: Text { promised_by(result, driver) <= promised_by(pickups, driver) }
  claim every driver: Text { promised_to(result, driver) <= promised_to(pickups, driver) }
  claim every rescuer: Text, stranded: Text {
    promised_between(result, rescuer, stranded)
      == if can_reach(cars, breakdowns, rescuer, stranded) {
        promised_between(pickups, rescuer, stranded)
      } else {
        0
      }
  }

  pickups.filter(pickup => can_reach(cars, breakdowns, pickup.rescuer, pickup.stranded))
}

fn without(pickups: [Pickup], rescuer: Str, stranded: Str) -> List<Pickup> {
  spec ended = promised_between(pickups, rescuer, stranded)
  claim promised_by(result, rescuer) == promised_by(pickups, rescuer) - ended
  claim promised_to(result, stranded) == promised_to(pickups, stranded) - ended
  claim every driver: Text { promised_by(result, driver) <= promised_by(pickups, driver) }
  claim every driver: Text { promised_to(result, driver) <= promised_to(pickups, driver) }
  claim every driver: Text, group: Text {
    promised_between(result, driver, group)
      == if driver == rescuer and group == stranded {
        0
      } else {
        promised_between(pickups, driver, group)
      }
  }

  pickups.filter(pickup => not pickup.is_between(rescuer, stranded))
}

pub fn Convoy.accept(edit self, rescuer: Str, stranded: Str, fans: Fans, now: Moment) {
  // Refusing every driver would keep the type's claims too, so this says exactly who is accepted.
  claim succeeds
    == old (@can_reach(rescuer, stranded)
      and not @must_check_in(rescuer)
      and fans <= @free_seats(rescuer)
      and fans <= @needing_ride(stranded))
  claim if succeeds {
    @pickups == old @pickups + [Pickup { rescuer, stranded, fans }]
  }

  // The claim above covers this one. It stays because the proof of `State.rules` needs it, to show
  // that people change only their own part of a convoy.
  claim every driver: Text, group: Text {
    (driver == rescuer and group == stranded)
      or promised_between(@pickups, driver, group) == promised_between(old @pickups, driver, group)
  }

  // A promise takes nobody off the roadside, and fills no seat.
  claim keeps_other_cars(old self, self, rescuer) and keeps_other_groups(old self, self, stranded)
  claim if succeeds { is_heard_coming(old self, self, rescuer, stranded, now) }

  // Unlike the other changes, this one isn't open to an organizer who stands in for the driver.
  claim convoy_rules.is_fair(old self, self, rescuer, false)

  @check_can_come(rescuer, stranded)
  check_room(fans, @free_seats(rescuer), @needing_ride(stranded))
  @say_still_coming(rescuer, stranded, now)
  @pickups.push(Pickup { rescuer, stranded, fans })
}

// A driver's word that they have yet to get to a group, which counts for more than a guess.
pub fn Convoy.say_still_coming(edit self, rescuer: Str, stranded: Str, now: Moment) {
  claim succeeds == old (@can_reach(rescuer, stranded) and not @must_check_in(rescuer))
  claim if succeeds { is_heard_coming(old self, self, rescuer, stranded, now) }
  claim @pickups == old @pickups
  claim keeps_other_cars(old self, self, rescuer) and keeps_other_groups(old self, self, stranded)
  claim is_open_to(old self, self, rescuer)

  @check_can_come(rescuer, stranded)
  var car = @car(rescuer), breakdown = @breakdown(stranded)
  car.heard_at = now
  breakdown.still_coming[rescuer] = now
  @cars[rescuer] = car
  @breakdowns[stranded] = breakdown
}

fn Convoy.check_can_come(self, rescuer: Str, stranded: Str) {
  if @running_car(rescuer).has_passed(@breakdown(stranded).report.spot) {
    fail calls.invalid("You've already checked in beyond where they're waiting.")
  }

  if @must_check_in(rescuer) {
    fail calls.invalid("Check in first, so that the board knows where you are.")
  }
}

fn check_room(fans: Int, free_seats: Int, needing_ride: Int) {
  if needing_ride <= 0 { fail calls.invalid("Thanks, but they all have a ride now.") }
  if fans > needing_ride {
    fail calls.invalid("Other drivers have taken some. You can take {needing_ride} at most.")
  }

  if fans > free_seats {
    fail calls.invalid("You have {free_seats.with_noun("seat", "seats")} left to offer.")
  }
}

// For both "Can't help" and "Call off". It ends any promise between the two, and stops that car
// from being proposed to that group.
pub fn Convoy.decline_or_call_off(edit self, rescuer: Str, stranded: Str) {
  claim succeeds == (old @breakdowns).has(stranded)
  claim keeps_other_promises(old self, self, rescuer, stranded)
  claim @pickups == (old @pickups).filter(it => it.rescuer != rescuer or it.stranded != stranded)
  claim if (old @breakdowns).get(stranded) is some(was) {
    @breakdowns.get(stranded) is some(changed)
      and changed == Breakdown { ..was, declined: changed.declined }
      and (every driver: Text {
        changed.declined.has(driver) == (driver == rescuer or was.declined.has(driver))
      })
  }

  claim identical(@cars, old @cars) and keeps_other_groups(old self, self, stranded)
  claim is_open_to(old self, self, rescuer) and is_open_to(old self, self, stranded)

  var breakdown = @breakdown(stranded)
  if not breakdown.declined.has(rescuer) { breakdown.declined.push(rescuer) }
  @breakdowns[stranded] = breakdown
  @pickups = without(@pickups, rescuer, stranded)
}

// A confirmation has to wait for the same car's pickup of this driver's group, further back.
pub data OutOfOrder { stranded: Text }

// If fewer got in than were promised seats, the rest need a ride again.
pub fn Convoy.confirm_aboard(
  edit self,
  plan: Plan,
  rescuer: Str,
  stranded: Str,
  fans: Fans,
  now: Moment,
) {
  // Only fans who were promised a seat are rescued.
  claim succeeds
    == old (fans <= promised_between(@pickups, rescuer, stranded)
      and is_next_pickup(self, rescuer, stranded))

  // Nobody is lost or counted twice: those who leave the roadside are those who fill the seats.
  claim if succeeds {
    rescued(self) == rescued(old self) + fans
      and waiting(self, stranded) == waiting(old self, stranded) - fans
      and load_of(self, rescuer).0 == load_of(old self, rescuer).0 + fans
      and load_of(self, rescuer).1 == load_of(old self, rescuer).1 - fans
  }

  // The car counts as having been there, and the rest of the group stay where they were.
  claim if succeeds {
    (old @breakdowns).get(stranded) is some(was)
      and is_seen_at(old self, self, rescuer, plan, was.report, now)
      and @breakdowns.get(stranded) is some(left)
      and left == Breakdown { ..was, report: Report { ..was.report, waiting: left.report.waiting } }
      and @rescues == old @rescues + [Rescue { breakdown_id: was.id, rescuer, fans, at: now }]
  }

  // It has then passed every group that's behind this one.
  claim if succeeds {
    has_left_behind(self, rescuer, spot_of_group(old self, stranded))
  }

  // This promise can't be used twice, and confirming it never ends another.
  claim if succeeds {
    @pickups == (old @pickups).filter(it => it.rescuer != rescuer or it.stranded != stranded)
  }

  claim is_open_to(old self, self, rescuer) and is_open_to(old self, self, stranded)
  claim keeps_other_cars(old self, self, rescuer) and keeps_other_groups(old self, self, stranded)

  promised = promised_between(@pickups, rescuer, stranded)
  if promised == 0 {
    fail calls.invalid("That pickup has already been confirmed or called off.")
  }

  if fans > promised {
    fail calls.invalid("This car only promised to take {promised}.")
  }

  var car = @car(rescuer), breakdown = @breakdown(stranded)

  // Those fans may be in the car or still at the roadside, so the board doesn't guess.
  for pickup in @pickups {
    if pickup.rescuer == rescuer
        and breakdown.report.spot.is_beyond(@breakdown(pickup.stranded).report.spot) {
      fail OutOfOrder { stranded: pickup.stranded }
    }
  }

  car.load = Load {
    passengers: car.load.passengers + fans,
    empty_seats: car.load.empty_seats - fans,
  }

  car.seen_at(breakdown.report.spot, breakdown.report.minutes_along(plan), now)
  prove every it in @pickups {
    it.rescuer != rescuer or is_short_of(car, spot_of_group(self, it.stranded))
  }

  breakdown.report.waiting -= fans

  @rescues.push(Rescue { breakdown_id: breakdown.id, rescuer, fans, at: now })
  @cars[rescuer] = car
  @breakdowns[stranded] = breakdown
  prove every it in @pickups { @cars.has(it.rescuer) and not @breakdowns.has(it.rescuer) }
  @pickups = without(@pickups, rescuer, stranded)
}

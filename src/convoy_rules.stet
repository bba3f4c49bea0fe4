// Who may make which change to a convoy. `State.rules` asks this of every save, so it's a second
// line of defense, for the day that a mutation forgets to ask access.stet.
import ./convoy { Convoy, promised_between }

pub fn is_allowed(was: Convoy, now: Convoy, user_id: Str, is_organizer: Bool) -> Bool {
  claim result == is_fair(was, now, user_id, is_organizer)

  promises_only_own_seats(was, now, user_id)
    and (is_organizer
      or (changes_only_own_car(was, now, user_id)
        and ends_only_own_pickups(was, now, user_id)
        and declines_only_for_self(was, now, user_id)
        and is_coming_only_for_self(was, now, user_id)))
}

// Rules 11 to 13 in NOTES.md, said of all drivers and not just of those that the code looks at.
pub spec fn is_fair(was: Convoy, now: Convoy, user_id: Str, is_organizer: Bool) -> Bool {
  opaque

  (every rescuer: Text, stranded: Text {
    before = promised_between(was.pickups, rescuer, stranded)
    after = promised_between(now.pickups, rescuer, stranded)
    user_id == rescuer
      or after == before
      or (after < before and (is_organizer or user_id == stranded))
  })
    and (every driver: Text {
      is_organizer
        or user_id == driver
        or is_rescue_between(was, now, user_id, driver)
        or (was.cars.get(driver) == now.cars.get(driver)
          and was.breakdowns.get(driver)?.report == now.breakdowns.get(driver)?.report)
    })
    and (every rescuer: Text, stranded: Text {
      is_organizer
        or user_id == rescuer
        or user_id == stranded
        or has_declined(was, rescuer, stranded)
        or not has_declined(now, rescuer, stranded)
    })
    and (every rescuer: Text, stranded: Text {
      is_organizer
        or user_id == rescuer
        or now.said_still_coming(rescuer, stranded) is none
        or now.said_still_coming(rescuer, stranded) == was.said_still_coming(rescuer, stranded)
    })
}

spec fn has_declined(fleet: Convoy, rescuer: Str, stranded: Str) -> Bool {
  fleet.breakdowns.get(stranded) is some(breakdown) and breakdown.declined.has(rescuer)
}

fn promises_only_own_seats(was: Convoy, now: Convoy, user_id: Str) -> Bool {
  now.pickups.all(pickup => pickup.rescuer == user_id or growth(was, now, pickup) <= 0)
}

// The exception is the other car in a pickup that the user has just confirmed.
fn changes_only_own_car(was: Convoy, now: Convoy, user_id: Str) -> Bool {
  (was.cars.keys() + now.cars.keys()).all(driver => {
    is_unchanged = was.cars.get(driver) == now.cars.get(driver)
      and was.breakdowns.get(driver)?.report == now.breakdowns.get(driver)?.report
    driver == user_id or is_unchanged or is_rescue_between(was, now, user_id, driver)
  })
}

fn ends_only_own_pickups(was: Convoy, now: Convoy, user_id: Str) -> Bool {
  was.pickups.all(pickup => {
    user_id == pickup.rescuer or user_id == pickup.stranded or growth(was, now, pickup) >= 0
  })
}

// A car that's listed as unable to help isn't proposed, so a third driver could hide its seats.
fn declines_only_for_self(was: Convoy, now: Convoy, user_id: Str) -> Bool {
  now.breakdowns.all((stranded, breakdown) => {
    stranded == user_id or breakdown.declined.all(rescuer => {
      rescuer == user_id or was.breakdowns.get(stranded)?.declined.has(rescuer) == true
    })
  })
}

// Nobody else knows that a car is still coming, not even the group that's waiting for it.
fn is_coming_only_for_self(was: Convoy, now: Convoy, user_id: Str) -> Bool {
  now.breakdowns.all((stranded, breakdown) => {
    breakdown.still_coming.all((rescuer, at) => {
      rescuer == user_id or was.said_still_coming(rescuer, stranded) == some(at)
    })
  })
}

// How many more seats are promised between this pickup's two drivers than before.
fn growth(was: Convoy, now: Convoy, pickup: convoy.Pickup) -> Int {
  promised_between(now.pickups, pickup.rescuer, pickup.stranded)
    - promised_between(was.pickups, pickup.rescuer, pickup.stranded)
}

fn is_rescue_between(was: Convoy, now: Convoy, one: Str, other: Str) -> Bool {
  rescue = now.rescues.get(was.rescues.size) else return false
  (rescue.rescuer == one and was.breakdowns.get(other)?.id == rescue.breakdown_id)
    or (rescue.rescuer == other and was.breakdowns.get(one)?.id == rescue.breakdown_id)
}

// Which cars to ask for help, and for how many seats.

part proposals/specs

import ../share/plan { Plan }
import ./convoy { Convoy }
import ./progress { expected_probably_passed }

// `fans` is how many the car is asked to take. It's 0 for a backup.
pub data Proposal { driver: Text, fans: Int }

// The cars to ask on behalf of a stranded driver's group, in the order of their card.
pub data Appeal { stranded: Text, proposals: List<Proposal> }

// By driver, the seats that may be asked for, and that no group has asked for yet.
pub type Unasked = Map<Text, Int>

pub data Asking { appeals: List<Appeal>, unasked: Unasked }

// Serves the groups one after another, each from the seats that those before it have left.
pub fn propose(plan: Plan, fleet: Convoy, now: Moment) -> Asking {
  claim result.appeals.map(appeal => appeal.stranded) == in_board_order(fleet)
  claim every appeal in result.appeals {
    appeal.proposals.map(proposal => proposal.driver)
      == nearest_first(plan, fleet, now, appeal.stranded)
  }

  claim every i, appeal in result.appeals {
    takes_its_share(plan, fleet, now, result.appeals[..i], appeal)
  }

  claim every driver: Text {
    0 <= seats_of(result.unasked, driver)
      and seats_of(result.unasked, driver) == seats_left(plan, fleet, now, result.appeals, driver)
  }

  claim every appeal in result.appeals { asks_no_quiet_car(plan, fleet, now, appeal) }
  claim every appeal in result.appeals { asks_no_probably_passed_car(plan, fleet, now, appeal) }
  claim every appeal in result.appeals { wastes_no_seat(plan, fleet, now, appeal, result.unasked) }
  claim every appeal in result.appeals {
    appeal.proposals.all_distinct(it => it.driver)
      and (every it in appeal.proposals { fleet.cars.has(it.driver) })
  }

  var unasked: Unasked = Map(), appeals = List<Appeal>()
  for driver, _ in fleet.cars {
    status = progress.status(plan, fleet, driver, now)
    unasked[driver] = if status is :quiet { 0 } else { fleet.free_seats(driver) }
  }

  for stranded in in_board_order(fleet) {
    invariant every driver: Text {
      0 <= seats_of(unasked, driver)
        and seats_of(unasked, driver) == seats_left(plan, fleet, now, appeals, driver)
    }

    invariant every driver: Text {
      seats_of(unasked, driver) == 0 or not is_quiet(plan, fleet, now, driver)
    }

    invariant every appeal in appeals { wastes_no_seat(plan, fleet, now, appeal, unasked) }
    invariant every i, appeal in appeals { takes_its_share(plan, fleet, now, appeals[..i], appeal) }

    proposals = share_out(
      edit unasked,
      nearest_first(plan, fleet, now, stranded),
      fleet.needing_ride(stranded),
      driver => progress.has_probably_passed(plan, fleet, driver, stranded, now),
    )
    prove every driver: Text {
      seats_of(unasked, driver)
        == seats_left(plan, fleet, now, appeals, driver) - asked_of(proposals, driver)
    }

    prove every appeal in appeals { wastes_no_seat(plan, fleet, now, appeal, unasked) }
    prove proposals.sum(it => it.fans) == fleet.needing_ride(stranded)
      or (every it in proposals {
        seats_of(unasked, it.driver) == 0
          or expected_probably_passed(plan, fleet, it.driver, stranded, now)
      })

    appeals.push(Appeal { stranded, proposals })
  }

  Asking { appeals, unasked }
}

// Fills each car in turn, but leaves the seats of one that has probably passed for other groups.
fn share_out(
  edit unasked: Unasked,
  drivers: [Text],
  needed: Int,
  has_probably_passed: fn(Text) -> Bool,
) -> List<Proposal> {
  proved require needed >= 0 and drivers.all_distinct(driver => driver)
  proved require every driver: Text { seats_of(unasked, driver) >= 0 }
  claim result.map(it => it.driver) == drivers
  claim fills_in_turn(result, needed, driver => if has_probably_passed(driver) {
    0
  } else {
    seats_of(old unasked, driver)
  })

  claim every driver: Text {
    0 <= seats_of(unasked, driver)
      and seats_of(unasked, driver) == seats_of(old unasked, driver) - asked_of(result, driver)
  }

  var proposals = List<Proposal>(), left = needed
  for at, driver in drivers {
    invariant left >= 0 and left + proposals.sum(it => it.fans) == needed
    invariant every i in at..drivers.size {
      seats_of(unasked, drivers[i]) == seats_of(old unasked, drivers[i])
    }

    room = seats_of(unasked, driver)
    fans = if has_probably_passed(driver) { 0 } else { min(left, room) }
    proposals.push(Proposal { driver, fans })
    unasked[driver] = room - fans
    left -= fans
  }

  proposals
}

fn seats_of(unasked: Unasked, driver: Str) -> Int { unasked.get(driver) else 0 }

// The stranded drivers. Those who are still waiting come first, and then it goes by who broke down
// first.
fn in_board_order(fleet: Convoy) -> List<Text> {
  claim result.size == fleet.breakdowns.size
  claim every driver: Text { result.has(driver) == fleet.breakdowns.has(driver) }
  claim every later in 0..result.size {
    every earlier in 0..later {
      fleet.breakdowns.get(result[earlier]) is some(first)
        and fleet.breakdowns.get(result[later]) is some(second)
        and (second.report.waiting == 0 or first.reported_at <= second.reported_at)
    }
  }

  fleet.breakdowns.keys().sorted_by(driver => {
    breakdown = fleet.breakdowns.get(driver) else panic("that's one of its keys")
    (breakdown.report.waiting == 0, breakdown.reported_at)
  })
}

// The cars to list for a stranded driver's group, whether or not they're asked for seats.
fn nearest_first(plan: Plan, fleet: Convoy, now: Moment, stranded: Str) -> List<Text> {
  // A car that has checked in beyond the breakdown is never proposed. The next claim covers this,
  // but it stays because it's the brief's own sentence.
  claim every driver in result {
    fleet.cars.get(driver) is some(car)
      and fleet.breakdowns.get(stranded) is some(breakdown)
      and (every check_in in car.check_ins { check_in.position <= breakdown.report.spot.position })
  }

  // Exactly the cars that could help are listed, and none of them twice.
  claim every driver: Text {
    result.has(driver) == should_be_asked(fleet, driver, stranded)
  }

  claim result.all_distinct(driver => driver)

  // Those that have probably passed come last. Otherwise the nearest come first: no car is listed
  // after one that it's ahead of.
  claim every later in 0..result.size {
    every earlier in 0..later {
      later_probably_passed = expected_probably_passed(plan, fleet, result[later], stranded, now)
      if expected_probably_passed(plan, fleet, result[earlier], stranded, now)
          == later_probably_passed {
        position_of(fleet, result[earlier]) >= position_of(fleet, result[later])
      } else {
        later_probably_passed
      }
    }
  }

  // Nor is a car listed after one from the same stop that should reach the group later.
  claim every later in 0..result.size {
    every earlier in 0..later {
      position_of(fleet, result[earlier]) != position_of(fleet, result[later])
        or expected_probably_passed(plan, fleet, result[later], stranded, now)
        or progress.expected_with_group(plan, fleet, result[earlier], stranded, now)
          <= progress.expected_with_group(plan, fleet, result[later], stranded, now)
    }
  }

  listed = fleet.cars.keys().filter(driver => could_help(fleet, driver, stranded))
  listed.sorted_by(
    driver => (
      progress.has_probably_passed(plan, fleet, driver, stranded, now),
      -position_of(fleet, driver),
      max(progress.due(plan, fleet, driver, stranded) else now, now),
      tie_break(fleet, driver, stranded),
    )
  )
}

fn could_help(fleet: Convoy, driver: Str, stranded: Str) -> Bool {
  fleet.can_reach(driver, stranded)
    and not fleet.must_check_in(driver)
    and fleet.free_seats(driver) > 0
    and fleet.needing_ride(stranded) > 0
    and fleet.breakdowns.get(stranded)?.declined.has(driver) == false
}

fn position_of(fleet: Convoy, driver: Str) -> Int {
  claim if fleet.cars.get(driver) is some(car) { result == car.position() }

  fleet.cars.get(driver)?.position() else convoy.not_set_off
}

// This is for two cars from the same stop that should reach the group together. One that was seen
// on the road after it is nearer. Otherwise the one that was there first has had longer to come.
// But if the group is at that very stop, the later one is likelier to be there still.
fn tie_break(fleet: Convoy, driver: Str, stranded: Str) -> (Bool, Int) {
  latest = fleet.cars.get(driver)?.last_seen() else return (true, 0)
  is_at_stop = not latest.spot.is_on_road
  is_with_group = is_at_stop and fleet.breakdowns.get(stranded)?.report.spot == latest.spot
  (is_at_stop, if is_with_group { -latest.at.ms() } else { latest.at.ms() })
}

// ## Why a car is a backup

pub type Reason = quiet | probably_passed | asked_by_another_group | nearer_cars_are_enough

// By driver, the reason for each of a group's cars that's asked for no seats. `unasked` is what's
// left once every group has been served.
pub fn backups(
  plan: Plan,
  fleet: Convoy,
  now: Moment,
  unasked: Unasked,
  appeal: Appeal,
) -> Map<Text, Reason> {
  claim every driver: Text {
    result.get(driver)
      == if appeal.proposals.any(it => it.driver == driver and it.fans == 0) {
        some(expected_reason(plan, fleet, now, driver, appeal.stranded, seats_of(unasked, driver)))
      } else {
        none
      }
  }

  var found = Map<Text, Reason>()
  for it in appeal.proposals {
    if it.fans == 0 {
      found[it.driver] = backup_reason(plan, fleet, now, unasked, it.driver, appeal.stranded)
    }
  }

  found
}

fn backup_reason(
  plan: Plan,
  fleet: Convoy,
  now: Moment,
  unasked: Unasked,
  driver: Str,
  stranded: Str,
) -> Reason {
  if progress.status(plan, fleet, driver, now) is :quiet { return :quiet }
  if progress.has_probably_passed(plan, fleet, driver, stranded, now) { return :probably_passed }
  if seats_of(unasked, driver) == 0 { return :asked_by_another_group }
  :nearer_cars_are_enough
}

// Which cars to ask for help, and for how many seats.
import ./convoy { Convoy }

// `fans` is how many the car is asked to take. It's 0 for a backup, which is only needed if a
// nearer car can't help.
pub data Proposal { driver: Text, fans: Int }

// The cars to ask on behalf of a stranded driver's group, nearest first.
pub fn propose(fleet: Convoy, stranded: Str) -> List<Proposal> {
  // A car that has checked in beyond the breakdown is never proposed.
  claim every proposal in result {
    fleet.cars.get(proposal.driver) is some(car)
      and fleet.breakdowns.get(stranded) is some(breakdown)
      and (every check_in in car.check_ins { check_in.position <= breakdown.report.spot.position })
  }

  // Nor is one whose latest pickup or repair was beyond it.
  claim every proposal in result {
    fleet.cars.get(proposal.driver) is some(car)
      and fleet.breakdowns.get(stranded) is some(breakdown)
      and convoy.is_short_of(car, breakdown.report.spot)
  }

  // Nor is one that has lost its check-ins by leaving, until it has given a new one.
  claim every proposal in result {
    not fleet.left_midway.has(proposal.driver)
      or position_of(fleet, proposal.driver) != convoy.not_set_off
  }

  // Exactly the cars that could help are listed, and none of them twice.
  claim every driver: Text {
    result.any(proposal => proposal.driver == driver) == should_be_asked(fleet, driver, stranded)
  }

  claim result.all_distinct(proposal => proposal.driver)

  // The nearest come first: no car is listed after one that it's ahead of.
  claim every later in 0..result.size {
    every earlier in 0..later {
      position_of(fleet, result[earlier].driver) >= position_of(fleet, result[later].driver)
    }
  }

  // A car is only asked for seats once all of those before it have been asked for all of theirs.
  claim fills_in_order(fleet, result)

  // Every proposal could be accepted as it stands, and all of them together.
  claim every proposal in result { 0 <= proposal.fans <= fleet.free_seats(proposal.driver) }
  claim result.sum(proposal => proposal.fans) <= fleet.needing_ride(stranded)

  // Nobody is left over while a proposed car has room.
  claim result.sum(proposal => proposal.fans) == fleet.needing_ride(stranded)
    or (every proposal in result { proposal.fans == fleet.free_seats(proposal.driver) })

  share_out(fleet, nearest_first(fleet, stranded), fleet.needing_ride(stranded))
}

// The rule in NOTES.md, written apart from `could_help`, so that a slip there isn't in both.
spec fn should_be_asked(fleet: Convoy, driver: Str, stranded: Str) -> Bool {
  fleet.cars.get(driver) is some(car)
    and fleet.breakdowns.get(stranded) is some(breakdown)
    and not fleet.breakdowns.has(driver)
    and not breakdown.declined.has(driver)
    and (car.check_ins.size > 0 or not fleet.left_midway.has(driver))
    and convoy.is_short_of(car, breakdown.report.spot)
    and convoy.promised_by(fleet.pickups, driver) < car.load.empty_seats
    and convoy.promised_to(fleet.pickups, stranded) < breakdown.report.waiting
}

pub spec fn asked_of(proposals: [Proposal], driver: Str) -> Int {
  proposals.sum(proposal => if proposal.driver == driver { proposal.fans } else { 0 })
}

spec fn fills_in_order(fleet: Convoy, proposals: [Proposal]) -> Bool {
  every later in 0..proposals.size {
    every earlier in 0..later {
      proposals[later].fans == 0
        or proposals[earlier].fans == fleet.free_seats(proposals[earlier].driver)
    }
  }
}

// Fills each car in turn.
fn share_out(fleet: Convoy, drivers: [Text], needed: Int) -> List<Proposal> {
  proved require needed >= 0 and (every driver in drivers { fleet.free_seats(driver) > 0 })
  claim result.size == drivers.size and (every i, it in result { it.driver == drivers[i] })
  claim every it in result { 0 <= it.fans <= fleet.free_seats(it.driver) }
  claim result.sum(it => it.fans) <= needed
  claim result.sum(it => it.fans) == needed
    or (every it in result { it.fans == fleet.free_seats(it.driver) })
  claim fills_in_order(fleet, result)

  var proposals = List<Proposal>(), left = needed
  for driver in drivers {
    invariant left >= 0 and left + proposals.sum(it => it.fans) == needed
    invariant left == 0 or (every it in proposals { it.fans == fleet.free_seats(it.driver) })
    invariant fills_in_order(fleet, proposals)

    fans = min(left, fleet.free_seats(driver))
    proposals.push(Proposal { driver, fans })
    left -= fans
  }

  proposals
}

fn could_help(fleet: Convoy, driver: Str, stranded: Str) -> Bool {
  fleet.can_reach(driver, stranded)
    and not fleet.must_check_in(driver)
    and fleet.free_seats(driver) > 0
    and fleet.needing_ride(stranded) > 0
    and fleet.breakdowns.get(stranded)?.declined.has(driver) == false
}

fn nearest_first(fleet: Convoy, stranded: Str) -> List<Text> {
  claim result.all_distinct(driver => driver)

  helpers = fleet.cars.keys().filter(driver => could_help(fleet, driver, stranded))
  helpers.sorted_by(driver => (-position_of(fleet, driver), tie_break(fleet, driver, stranded)))
}

fn position_of(fleet: Convoy, driver: Str) -> Int {
  claim if fleet.cars.get(driver) is some(car) { result == car.position() }

  fleet.cars.get(driver)?.position() else convoy.not_set_off
}

// Of two cars from the same stop, one that was seen on the road after it is nearer. Otherwise the
// one that was there first has had longer to come. But if the group is at that very stop, the later
// one is likelier to be there still.
fn tie_break(fleet: Convoy, driver: Str, stranded: Str) -> (Bool, Int) {
  latest = fleet.cars.get(driver)?.last_seen() else return (true, 0)
  is_at_stop = not latest.spot.is_on_road
  is_with_group = is_at_stop and fleet.breakdowns.get(stranded)?.report.spot == latest.spot
  (is_at_stop, if is_with_group { -latest.at.ms() } else { latest.at.ms() })
}

// Which cars to ask for help, and for how many seats.
import ./convoy { Convoy }

// `fans` is how many the car is asked to take. It's 0 for a backup, which is only needed if a
// nearer car can't help.
pub data Proposal { driver: Text, fans: Int }

// The cars to ask on behalf of a stranded driver's group, nearest first.
pub fn propose(fleet: Convoy, stranded: Str) -> List<Proposal> {
  // A car that has checked in beyond the breakdown is never proposed.
  claim every proposal in result {
    fleet.cars.get(proposal.driver) is some(car)
      and fleet.breakdowns.get(stranded) is some(breakdown)
      and (every check_in in car.check_ins { check_in.position <= breakdown.report.spot.position })
  }

  // No car that could help is overlooked.
  claim every driver, _ in fleet.cars {
    if could_help(fleet, driver, stranded) { result.any(proposal => proposal.driver == driver) }
  }

  // The nearest come first.
  claim every i in 1..result.size {
    position_of(fleet, result[i - 1].driver) >= position_of(fleet, result[i].driver)
  }

  // Every proposal could be accepted as it stands, and all of them together.
  claim every proposal in result { 0 <= proposal.fans <= fleet.free_seats(proposal.driver) }
  claim result.sum(proposal => proposal.fans) <= fleet.needing_ride(stranded)

  // Nobody is left over while a proposed car has room.
  claim result.sum(proposal => proposal.fans) == fleet.needing_ride(stranded)
    or (every proposal in result { proposal.fans == fleet.free_seats(proposal.driver) })

  share_out(fleet, nearest_first(fleet, stranded), fleet.needing_ride(stranded))
}

// Fills each car in turn.
fn share_out(fleet: Convoy, drivers: [Text], needed: Int) -> List<Proposal> {
  proved require needed >= 0 and (every driver in drivers { fleet.free_seats(driver) > 0 })
  claim result.size == drivers.size and (every i, it in result { it.driver == drivers[i] })
  claim every it in result { 0 <= it.fans <= fleet.free_seats(it.driver) }
  claim result.sum(it => it.fans) <= needed
  claim result.sum(it => it.fans) == needed
    or (every it in result { it.fans == fleet.free_seats(it.driver) })

  var proposals = List<Proposal>(), left = needed
  for driver in drivers {
    invariant left >= 0 and left + proposals.sum(it => it.fans) == needed
    invariant left == 0 or (every it in proposals { it.fans == fleet.free_seats(it.driver) })

    fans = min(left, fleet.free_seats(driver))
    proposals.push(Proposal { driver, fans })
    left -= fans
  }

  proposals
}

fn could_help(fleet: Convoy, driver: Str, stranded: Str) -> Bool {
  fleet.can_reach(driver, stranded)
    and fleet.free_seats(driver) > 0
    and fleet.needing_ride(stranded) > 0
    and fleet.breakdowns.get(stranded)?.declined.has(driver) == false
}

fn nearest_first(fleet: Convoy, stranded: Str) -> List<Text> {
  helpers = fleet.cars.keys().filter(driver => could_help(fleet, driver, stranded))
  helpers.sorted_by(driver => (-position_of(fleet, driver), tie_break(fleet, driver, stranded)))
}

fn position_of(fleet: Convoy, driver: Str) -> Int {
  fleet.cars.get(driver)?.position() else convoy.not_set_off
}

// Of two cars that were last at the same stop, the one that got there first has had longer to come.
// But if the group is at that very stop, the later one is likelier to be there still.
fn tie_break(fleet: Convoy, driver: Str, stranded: Str) -> Int {
  latest = fleet.cars.get(driver)?.check_ins.last() else return 0
  spot = fleet.breakdowns.get(stranded)?.report.spot else return 0
  if latest.position == spot.position and not spot.is_on_road {
    -latest.at.ms()
  } else {
    latest.at.ms()
  }
}

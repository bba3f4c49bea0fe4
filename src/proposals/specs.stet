// The words in which the claims say which cars are listed, and what they're asked for. No code
// calls these.
part of proposals

// README.md's rule on who is listed, written apart from `could_help`, so that a slip there isn't in
// both.
spec fn should_be_asked(fleet: Convoy, driver: Str, stranded: Str) -> Bool {
  fleet.cars.get(driver) is some(car)
    and fleet.breakdowns.get(stranded) is some(breakdown)
    and not fleet.breakdowns.has(driver)
    and not breakdown.declined.has(driver)
    and (car.check_ins.size > 0 or not fleet.left_midway.has(driver))
    and convoy.is_short_of(car, breakdown.report.spot)
    and convoy.promised_by(fleet.pickups, driver) < car.load.empty_seats
    and convoy.promised_to(fleet.pickups, stranded) < breakdown.report.waiting
}

// A group asks for the seats that the earlier groups haven't, except in cars that have probably
// passed it.
spec fn takes_its_share(
  plan: Plan,
  fleet: Convoy,
  now: Moment,
  earlier: [Appeal],
  appeal: Appeal,
) -> Bool {
  fills_in_turn(
    appeal.proposals,
    fleet.needing_ride(appeal.stranded),
    driver => if expected_probably_passed(plan, fleet, driver, appeal.stranded, now) {
      0
    } else {
      seats_left(plan, fleet, now, earlier, driver)
    },
  )
}

spec fn fills_in_turn(proposals: [Proposal], needed: Int, room: fn(Text) -> Int) -> Bool {
  // Every proposal could be accepted as it stands, and all of them together.
  asked = proposals.sum(it => it.fans)
  fits = asked <= needed and (every it in proposals { 0 <= it.fans <= room(it.driver) })

  // Nobody is left over while a proposed car has room.
  wastes_none = asked == needed or (every it in proposals { it.fans == room(it.driver) })

  // A car is only asked for seats once all of those before it have been asked for all of theirs.
  is_in_order = every later in 0..proposals.size {
    every earlier in 0..later {
      proposals[later].fans == 0 or proposals[earlier].fans == room(proposals[earlier].driver)
    }
  }

  fits and wastes_none and is_in_order
}

spec fn seats_left(plan: Plan, fleet: Convoy, now: Moment, earlier: [Appeal], driver: Str) -> Int {
  on_offer = if is_quiet(plan, fleet, now, driver) { 0 } else { fleet.free_seats(driver) }
  on_offer - earlier.sum(appeal => asked_of(appeal.proposals, driver))
}

pub spec fn asked_of(proposals: [Proposal], driver: Str) -> Int {
  proposals.sum(proposal => if proposal.driver == driver { proposal.fans } else { 0 })
}

spec fn is_quiet(plan: Plan, fleet: Convoy, now: Moment, driver: Str) -> Bool {
  progress.expected_status(plan, fleet, driver, now) == some(:quiet)
}

spec fn asks_no_quiet_car(plan: Plan, fleet: Convoy, now: Moment, appeal: Appeal) -> Bool {
  every it in appeal.proposals { it.fans == 0 or not is_quiet(plan, fleet, now, it.driver) }
}

spec fn asks_no_probably_passed_car(
  plan: Plan,
  fleet: Convoy,
  now: Moment,
  appeal: Appeal,
) -> Bool {
  every it in appeal.proposals {
    it.fans == 0 or not expected_probably_passed(plan, fleet, it.driver, appeal.stranded, now)
  }
}

// A group is only left short if no car on its list has a seat that could still be asked for.
spec fn wastes_no_seat(
  plan: Plan,
  fleet: Convoy,
  now: Moment,
  appeal: Appeal,
  unasked: Unasked,
) -> Bool {
  appeal.proposals.sum(it => it.fans) == fleet.needing_ride(appeal.stranded)
    or (every it in appeal.proposals {
      seats_of(unasked, it.driver) == 0
        or expected_probably_passed(plan, fleet, it.driver, appeal.stranded, now)
    })
}

// The rule in NOTES.md, written apart from `backup_reason`. `spare` is how many of the car's free
// seats no group has asked for.
pub spec fn expected_reason(
  plan: Plan,
  fleet: Convoy,
  now: Moment,
  driver: Str,
  stranded: Str,
  spare: Int,
) -> Reason {
  if is_quiet(plan, fleet, now, driver) { return :quiet }
  if expected_probably_passed(plan, fleet, driver, stranded, now) { return :probably_passed }
  if spare == 0 { :asked_by_another_group } else { :nearer_cars_are_enough }
}

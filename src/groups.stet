// What the board shows of each stranded group.
import ../share/breakdown { Report }
import ../share/plan { Plan }
import ./access { Viewer }
import ./account
import ./convoy { Convoy }
import ./pickups { Promise, Request }
import ./progress { Times, are_right_times, expected_probably_passed }
import ./proposals { Appeal, Proposal, Reason, Unasked }
import ./state { State }

pub data ShownPromise { promise: Promise, may_settle: Bool, times: Times? }

// This has a name, since the car may have left the convoy since.
pub data ShownRescue { name: Text, fans: Int, at: Moment }

// `may_take` is the most that the viewer could accept, and `without_seat` is how many would be left
// even if every proposal were accepted. `backups` says, by driver, why a car isn't asked for seats.
// `overdue` lists the drivers who should have been here by now. `times` has, by driver, those to
// show for a listed car or in the viewer's request.
pub data Group {
  key driver: Text,
  request: Request,
  report: Report,
  reported_at: Moment,
  needing_ride: Int,
  without_seat: Int,
  missing_kickoff: Int,
  may_take: Int,
  proposals: List<Proposal>,
  backups: Map<Text, Reason>,
  overdue: List<Text>,
  times: Map<Text, Times>,
  declined: List<Text>,
  promises: List<ShownPromise>,
  rescues: List<ShownRescue>,
}

// They're in the order in which they're served.
pub fn list(db: State, viewer: Viewer, fleet: Convoy, now: Moment) -> List<Group> {
  claim if succeeds { shows_every_group(result, viewer.plan, fleet, now) }

  // Across all groups, a car is never asked for more seats than it has free.
  claim if succeeds {
    every driver: Text {
      result.sum(group => proposals.asked_of(group.proposals, driver)) <= fleet.free_seats(driver)
    }
  }

  // A quiet car is never asked for seats.
  claim if succeeds {
    every group in result {
      every proposal in group.proposals {
        proposal.fans == 0
          or progress.expected_status(viewer.plan, fleet, proposal.driver, now) != some(:quiet)
      }
    }
  }

  // Nor is a car that has probably passed a group asked for seats for it.
  claim if succeeds {
    every group in result {
      every proposal in group.proposals {
        proposal.fans == 0
          or not expected_probably_passed(viewer.plan, fleet, proposal.driver, group.driver, now)
      }
    }
  }

  // Each backup is given the first of the four reasons that's true.
  claim if succeeds {
    every group in result {
      every proposal in group.proposals {
        asked = result.sum(it => proposals.asked_of(it.proposals, proposal.driver))
        spare = fleet.free_seats(proposal.driver) - asked
        has_right_reason(group, proposal, spare, viewer.plan, fleet, now)
      }
    }
  }

  // Nobody is told that nearer cars are enough while some of the group have no seat.
  claim if succeeds {
    every group in result {
      every proposal in group.proposals {
        group.backups.get(proposal.driver) != some(:nearer_cars_are_enough)
          or group.without_seat == 0
      }
    }
  }

  claim if succeeds {
    every group in result { shows_right_times(group, viewer.plan, fleet, now) }
  }

  claim if succeeds {
    every group in result { leaves_choices_open(group, viewer, fleet, now) }
  }

  asking = proposals.propose(viewer.plan, fleet, now)
  shown = asking.appeals.map(appeal => show(db, viewer, fleet, appeal, asking.unasked, now))
  prove every driver: Text {
    shown.sum(group => proposals.asked_of(group.proposals, driver))
      == asking.appeals.sum(appeal => proposals.asked_of(appeal.proposals, driver))
  }

  shown
}

fn show(
  db: State,
  viewer: Viewer,
  fleet: Convoy,
  appeal: Appeal,
  unasked: Unasked,
  now: Moment,
) -> Group {
  proved require appeal.proposals.all_distinct(it => it.driver)
  claim if succeeds { is_true_to_group(result, fleet, appeal) }
  claim if succeeds { shows_right_times(result, viewer.plan, fleet, now) }
  claim if succeeds { leaves_choices_open(result, viewer, fleet, now) }
  claim if succeeds {
    every it in appeal.proposals {
      has_right_reason(result, it, unasked.get(it.driver) else 0, viewer.plan, fleet, now)
    }
  }

  // The page never offers a driver a number that would be refused.
  claim if succeeds and result.may_take > 0 {
    fleet.can_reach(viewer.user_id, appeal.stranded)
      and not fleet.must_check_in(viewer.user_id)
      and result.may_take <= fleet.free_seats(viewer.user_id)
      and result.may_take <= fleet.needing_ride(appeal.stranded)
  }

  driver = appeal.stranded
  breakdown = fleet.breakdown(driver)
  needing_ride = fleet.needing_ride(driver)
  promises = show_promises(viewer, fleet, driver, now)
  times = times_among(viewer.plan, fleet, wanting_times(viewer, fleet, appeal, now), driver, now)
  Group {
    driver,
    request: pickups.request_of(fleet, driver),
    report: breakdown.report,
    reported_at: breakdown.reported_at,
    needing_ride,
    without_seat: needing_ride - appeal.proposals.sum(proposal => proposal.fans),
    missing_kickoff: fans_in_late_cars(promises, appeal.proposals, times),
    may_take: most_to_take(viewer, fleet, driver, now),
    proposals: appeal.proposals,
    backups: proposals.backups(viewer.plan, fleet, now, unasked, appeal),
    overdue: overdue_drivers(viewer.plan, fleet, driver, now),
    times,
    declined: breakdown.declined.map(id => account.name_of(db, id)),
    promises,
    rescues: show_rescues(db, fleet, breakdown.id),
  }
}

fn show_promises(viewer: Viewer, fleet: Convoy, stranded: Str, now: Moment) -> List<ShownPromise> {
  fleet.cars.keys()
    .filter(rescuer => convoy.promised_between(fleet.pickups, rescuer, stranded) > 0)
    .map(rescuer => ShownPromise {
      promise: pickups.promise_of(fleet, rescuer, stranded),
      may_settle: not viewer.plan.is_over(now) and viewer.may_settle(rescuer, stranded),
      times: progress.times(viewer.plan, fleet, rescuer, stranded, now),
    })
}

fn show_rescues(db: State, fleet: Convoy, breakdown_id: Str) -> List<ShownRescue> {
  fleet.rescues.filter(rescue => rescue.breakdown_id == breakdown_id).map(rescue => ShownRescue {
    name: account.name_of(db, rescue.rescuer),
    fans: rescue.fans,
    at: rescue.at,
  })
}

// ## The viewer's offer

fn can_come(viewer: Viewer, fleet: Convoy, stranded: Str, now: Moment) -> Bool {
  not viewer.plan.is_over(now)
    and fleet.can_reach(viewer.user_id, stranded)
    and not fleet.must_check_in(viewer.user_id)
}

fn most_to_take(viewer: Viewer, fleet: Convoy, stranded: Str, now: Moment) -> Int {
  if not can_come(viewer, fleet, stranded, now) { return 0 }
  min(fleet.needing_ride(stranded), fleet.free_seats(viewer.user_id))
}

// ## Times

// The listed cars, and the viewer's. A driver who isn't being asked may still want to know how long
// it would take.
fn wanting_times(viewer: Viewer, fleet: Convoy, appeal: Appeal, now: Moment) -> List<Text> {
  var drivers = appeal.proposals.map(proposal => proposal.driver)
  if can_come(viewer, fleet, appeal.stranded, now) { drivers.push(viewer.user_id) }
  drivers
}

fn times_among(
  plan: Plan,
  fleet: Convoy,
  drivers: [Text],
  stranded: Str,
  now: Moment,
) -> Map<Text, Times> {
  claim every driver: Text {
    if drivers.has(driver) and not expected_probably_passed(plan, fleet, driver, stranded, now) {
      are_right_times(result.get(driver), plan, fleet, driver, stranded, now)
    } else {
      not result.has(driver)
    }
  }

  var found = Map<Text, Times>()
  for driver in drivers {
    if progress.has_probably_passed(plan, fleet, driver, stranded, now) { continue }
    if progress.times(plan, fleet, driver, stranded, now) is some(times) { found[driver] = times }
  }

  found
}

fn overdue_drivers(plan: Plan, fleet: Convoy, stranded: Str, now: Moment) -> List<Text> {
  if plan.is_over(now) { return [] }
  fleet.cars.keys().filter(rescuer => {
    fleet.can_reach(rescuer, stranded) and progress.is_overdue(plan, fleet, rescuer, stranded, now)
  })
}

fn fans_in_late_cars(
  promises: [ShownPromise],
  proposed: [Proposal],
  times: Map<Text, Times>,
) -> Int {
  promises.sum(it => if it.times?.is_late == true { it.promise.fans } else { 0 })
    + proposed.sum(it => if times.get(it.driver)?.is_late == true { it.fans } else { 0 })
}

// ## The words in which the claims say what's shown

// Each stranded group is on the board once.
pub spec fn shows_every_group(shown: [Group], plan: Plan, fleet: Convoy, now: Moment) -> Bool {
  appeals = proposals.propose(plan, fleet, now).appeals
  shown.size == fleet.breakdowns.size
    and (every driver, _ in fleet.breakdowns { shown.any(group => group.driver == driver) })
    and (every i, group in shown { is_true_to_group(group, fleet, appeals[i]) })
}

spec fn is_true_to_group(group: Group, fleet: Convoy, appeal: Appeal) -> Bool {
  breakdown = fleet.breakdowns.get(group.driver) else return false
  group.driver == appeal.stranded
    and group.report == breakdown.report
    and group.needing_ride
      == breakdown.report.waiting - convoy.promised_to(fleet.pickups, group.driver)
    and group.proposals == appeal.proposals
    and group.without_seat == group.needing_ride - group.proposals.sum(proposal => proposal.fans)
}

// Each promise and listed car has its own times, and the fans who are in late ones are counted.
spec fn shows_right_times(group: Group, plan: Plan, fleet: Convoy, now: Moment) -> Bool {
  (every it in group.promises {
    are_right_times(it.times, plan, fleet, it.promise.rescuer, group.driver, now)
  })
    and (every it in group.proposals {
      if expected_probably_passed(plan, fleet, it.driver, group.driver, now) {
        not group.times.has(it.driver)
      } else {
        are_right_times(group.times.get(it.driver), plan, fleet, it.driver, group.driver, now)
      }
    })
    and group.missing_kickoff
      == group.promises.sum(it => if it.times?.is_late == true { it.promise.fans } else { 0 })
        + group.proposals.sum(it => if group.times.get(it.driver)?.is_late == true {
          it.fans
        } else {
          0
        })
}

// Until the trip is over, no guess about time hides a promise, keeps anyone from settling it or
// limits what the viewer may accept.
spec fn leaves_choices_open(group: Group, viewer: Viewer, fleet: Convoy, now: Moment) -> Bool {
  if now >= viewer.plan.kickoff + 12h { return true }
  me = viewer.user_id
  group.may_take
      == if fleet.can_reach(me, group.driver) and not fleet.must_check_in(me) {
        min(fleet.needing_ride(group.driver), fleet.free_seats(me))
      } else {
        0
      }
    and (every rescuer, _ in fleet.cars {
      fans = convoy.promised_between(fleet.pickups, rescuer, group.driver)
      fans == 0
        or group.promises.any(it => it.promise.rescuer == rescuer and it.promise.fans == fans)
    })
    and (every it in group.promises {
      it.may_settle == viewer.may_settle(it.promise.rescuer, group.driver)
    })
}

// Only a backup has a reason.
spec fn has_right_reason(
  group: Group,
  proposal: Proposal,
  spare: Int,
  plan: Plan,
  fleet: Convoy,
  now: Moment,
) -> Bool {
  reason = group.backups.get(proposal.driver)
  if proposal.fans != 0 { return reason is none }
  reason == proposals.expected_reason(plan, fleet, now, proposal.driver, group.driver, spare)
}

// What the board shows of each stranded group.
import ../share/breakdown { Report }
import ../share/plan { Plan }
import ./access { Viewer }
import ./account
import ./convoy { Convoy }
import ./pickups { Promise, Request }
import ./progress
import ./proposals { Appeal, Proposal }
import ./state { State }

pub data ShownPromise { promise: Promise, may_settle: Bool }

// This has a name, since the car may have left the convoy since.
pub data ShownRescue { name: Text, fans: Int, at: Moment }

// `may_take` is the most that the viewer could accept, and `without_seat` is how many would be left
// even if every proposal were accepted.
pub data Group {
  key driver: Text,
  request: Request,
  report: Report,
  reported_at: Moment,
  needing_ride: Int,
  without_seat: Int,
  may_take: Int,
  proposals: List<Proposal>,
  declined: List<Text>,
  promises: List<ShownPromise>,
  rescues: List<ShownRescue>,
}

// They're in the order in which they're served.
pub fn list(db: State, viewer: Viewer, fleet: Convoy, now: Moment) -> List<Group> {
  claim if succeeds { shows_every_group(result, viewer.plan, fleet, now) }

  // Across all groups, a car is never asked for more seats than it has free.
  claim if succeeds {
    every driver: Text {
      result.sum(group => proposals.asked_of(group.proposals, driver)) <= fleet.free_seats(driver)
    }
  }

  // A quiet car is never asked for seats.
  claim if succeeds {
    every group in result {
      every proposal in group.proposals {
        proposal.fans == 0
          or progress.expected_status(viewer.plan, fleet, proposal.driver, now) != some(:quiet)
      }
    }
  }

  is_open = not viewer.plan.is_over(now)
  proposals.propose(viewer.plan, fleet, now).appeals
    .map(appeal => show(db, viewer, fleet, appeal, is_open))
}

fn show(db: State, viewer: Viewer, fleet: Convoy, appeal: Appeal, is_open: Bool) -> Group {
  claim if succeeds { is_true_to_group(result, fleet, appeal) }

  // The page never offers a driver a number that would be refused.
  claim if succeeds and result.may_take > 0 {
    fleet.can_reach(viewer.user_id, appeal.stranded)
      and not fleet.must_check_in(viewer.user_id)
      and result.may_take <= fleet.free_seats(viewer.user_id)
      and result.may_take <= fleet.needing_ride(appeal.stranded)
  }

  driver = appeal.stranded
  breakdown = fleet.breakdown(driver)
  needing_ride = fleet.needing_ride(driver)
  can_help =
    is_open and fleet.can_reach(viewer.user_id, driver) and not fleet.must_check_in(viewer.user_id)
  Group {
    driver,
    request: pickups.request_of(fleet, driver),
    report: breakdown.report,
    reported_at: breakdown.reported_at,
    needing_ride,
    without_seat: needing_ride - appeal.proposals.sum(proposal => proposal.fans),
    may_take: if can_help { min(needing_ride, fleet.free_seats(viewer.user_id)) } else { 0 },
    proposals: appeal.proposals,
    declined: breakdown.declined.map(id => account.name_of(db, id)),
    promises: promises_to(fleet, driver).map(promise => ShownPromise {
      promise,
      may_settle: is_open and viewer.may_settle(promise.rescuer, driver),
    }),
    rescues: fleet.rescues
      .filter(rescue => rescue.breakdown_id == breakdown.id)
      .map(rescue => ShownRescue {
        name: account.name_of(db, rescue.rescuer),
        fans: rescue.fans,
        at: rescue.at,
      }),
  }
}

fn promises_to(fleet: Convoy, stranded: Str) -> List<Promise> {
  fleet.cars.keys()
    .map(rescuer => pickups.promise_of(fleet, rescuer, stranded))
    .filter(promise => promise.fans > 0)
}

// Each stranded group is on the board once.
pub spec fn shows_every_group(shown: [Group], plan: Plan, fleet: Convoy, now: Moment) -> Bool {
  appeals = proposals.propose(plan, fleet, now).appeals
  shown.size == fleet.breakdowns.size
    and (every driver, _ in fleet.breakdowns { shown.any(group => group.driver == driver) })
    and (every i, group in shown { is_true_to_group(group, fleet, appeals[i]) })
}

spec fn is_true_to_group(group: Group, fleet: Convoy, appeal: Appeal) -> Bool {
  breakdown = fleet.breakdowns.get(group.driver) else return false
  group.driver == appeal.stranded
    and group.report == breakdown.report
    and group.needing_ride
      == breakdown.report.waiting - convoy.promised_to(fleet.pickups, group.driver)
    and group.proposals == appeal.proposals
    and group.without_seat == group.needing_ride - group.proposals.sum(proposal => proposal.fans)
}

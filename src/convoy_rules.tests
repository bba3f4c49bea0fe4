// Plays generated days on a convoy. The claims cover its limits, and this covers what they can't:
// that the rules let every fair change through, that the counts which the claims share with the
// code agree with a plain tally, and that a convoy doesn't forget where it was told a car is.
import ../share/breakdown { Spot }
import ../share/car { Details }
import ./fixtures {
  Few, Position, add_car_at, proposed_to, sample_plan, seats, strand, today_at, waiting_at,
}

type Who = ann | bo | cy | di

type Deed =
  | join(Few)
  | leave
  | check_in(Position, Few)
  | update_load(Few)
  | undo
  | break_down(Position, Few, is_on_road: Bool)
  | move(Position, Few, is_on_road: Bool)
  | resume(Few)
  | accept(Who, Few)
  | still_coming(Who)
  | confirm_own(Who, Few)
  | confirm_theirs(Who, Few)
  | call_off_own(Who)
  | call_off_theirs(Who)

fn do(edit fleet: Convoy, me: Str, deed: Deed, step: Int) {
  now = today_at("10:00")
  match deed {
    :join(count) => fleet.add_car(me, Details { description: "A car" }, seats(count), now)
    :leave => fleet.remove_car(me)
    :check_in(position, count) => fleet.check_in(me, position, seats(count), now)
    :update_load(count) => fleet.update_load(me, seats(count), now)
    :undo => fleet.undo_check_in(me, now)
    :break_down(position, count, is_on_road) =>
      fleet.break_down(me, "{step}", waiting_at(position, count, is_on_road), now)
    :move(position, count, is_on_road) =>
      fleet.change_report(me, waiting_at(position, count, is_on_road), ruled_out: fleet.cars.keys())
    :resume(count) => fleet.resume(sample_plan(), me, seats(count), now)
    :accept(other, count) => fleet.accept(me, other.name, count, now)
    :still_coming(other) => fleet.say_still_coming(me, other.name, now)
    :confirm_own(other, count) => fleet.confirm_aboard(sample_plan(), me, other.name, count, now)
    :confirm_theirs(other, count) => fleet.confirm_aboard(sample_plan(), other.name, me, count, now)
    :call_off_own(other) => fleet.decline_or_call_off(me, other.name)
    :call_off_theirs(other) => fleet.decline_or_call_off(other.name, me)
  }
}

// Two groups and two helpers, with promises both ways, so that a few steps reach the hard cases.
fn busy_convoy() -> Convoy {
  var fleet = Convoy()
  strand(edit fleet, "ann", waiting_at(1, 3))
  strand(edit fleet, "bo", waiting_at(2, 4))
  for helper in ["cy", "di"] {
    add_car_at(edit fleet, helper, 0, 3)
    for stranded in ["ann", "bo"] { fleet.accept(helper, stranded, 1, today_at("10:00")) }
  }

  fleet
}

fn check_counts(fleet: Convoy) {
  var free = Map<Text, Int>(), needed = Map<Text, Int>()
  for driver, car in fleet.cars { free[driver] = car.load.empty_seats }
  for driver, breakdown in fleet.breakdowns { needed[driver] = breakdown.report.waiting }
  for pickup in fleet.pickups {
    free.get_or_insert(pickup.rescuer, 0) -= pickup.fans
    needed.get_or_insert(pickup.stranded, 0) -= pickup.fans
  }

  for driver, count in free { expect count >= 0 and fleet.free_seats(driver) == count }
  for driver, count in needed { expect count >= 0 and fleet.needing_ride(driver) == count }
}

// All of them together, across all groups.
fn check_proposals_can_be_accepted(fleet: Convoy) {
  var trial = copy fleet
  for stranded, _ in fleet.breakdowns {
    for proposal in proposed_to(fleet, stranded) {
      if proposal.fans > 0 {
        trial.accept(proposal.driver, stranded, proposal.fans, today_at("10:00"))
      }
    }
  }
}

test "whatever drivers do for themselves is allowed, and adds up" (day: List<(Who, Deed)>) {
  var fleet = busy_convoy()
  for step, (who, deed) in day {
    was = copy fleet
    do(edit fleet, who.name, deed, step) catch _ {
      expect fleet == was
      continue
    }

    expect is_allowed(was, fleet, who.name, false)
    check_counts(fleet)
    check_proposals_can_be_accepted(fleet)
  }
}

// The spots where the day's steps have put each driver, with the latest last. This is kept apart
// from the convoy, since the claims only speak of what a convoy remembers.
type Trails = Map<Text, List<Spot>>

// `was` is the convoy before the deed.
fn follow(edit trails: Trails, was: Convoy, me: Str, deed: Deed) {
  match deed {
    :check_in(position, _) =>
      trails.get_or_insert(me, []).push(Spot { position, is_on_road: false })
    :undo => _ = trails.get_or_insert(me, []).pop()
    :resume(_) => trails.get_or_insert(me, []).push(spot_of_group(was, me))
    :confirm_own(other, _) => trails.get_or_insert(me, []).push(spot_of_group(was, other.name))
    :confirm_theirs(other, _) => trails.get_or_insert(other.name, []).push(spot_of_group(was, me))
    else => {}
  }
}

fn spot_of_group(fleet: Convoy, stranded: Str) -> Spot { fleet.breakdown(stranded).report.spot }

// How far up the route a spot is, counting each stop and each stretch of road.
fn steps_to(spot: Spot) -> Int {
  2 * spot.position + if spot.is_on_road { 1 } else { 0 }
}

// Two groups, a car that's beyond them and one that's fetching, so that a few steps reach the hard
// cases.
const cy_passes_two_groups: List<(Who, Deed)> = [
  (:ann, :join(1)),
  (:ann, :break_down(1, 3, false)),
  (:bo, :join(1)),
  (:bo, :break_down(1, 3, true)),
  (:cy, :join(3)),
  (:cy, :check_in(3, 3)),
  (:di, :join(3)),
  (:di, :accept(:bo, 1)),
]

test "a driver last placed beyond a group is never proposed or accepted" (day: List<(Who, Deed)>) {
  var fleet = Convoy(), trails: Trails = Map()
  for step, (who, deed) in cy_passes_two_groups + day {
    was = copy fleet
    do(edit fleet, who.name, deed, step) catch _ { continue }
    follow(edit trails, was, who.name, deed)
    for stranded, _ in fleet.breakdowns {
      for driver, trail in trails {
        latest = trail.last() else continue
        if steps_to(latest) <= steps_to(spot_of_group(fleet, stranded)) { continue }
        expect not proposed_to(fleet, stranded).any(proposal => proposal.driver == driver)
        var trial = copy fleet
        expect trial.accept(driver, stranded, 1, today_at("10:00")) fails _
      }
    }
  }
}

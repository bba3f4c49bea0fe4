// The convoy sets off at 09:30, and its legs take 30, 45, 60 and 40 minutes.
import ../share/breakdown { MinutesPast, Report, Spot }
import ../share/plan { Minutes }
import ./fixtures {
  Position, add_car_at, proposed_to, sample_plan, seats, strand, today_at, waiting_at, waiting_past,
}

fn status_at(fleet: Convoy, clock: Str) -> Status {
  status(sample_plan(), fleet, "sam", today_at(clock))
}

fn sam_at(position: Size?, clock: Str = "10:00") -> Convoy {
  var fleet = Convoy()
  add_car_at(edit fleet, "sam", none, 3)
  if position is some(stop) { fleet.check_in("sam", stop, seats(3), today_at(clock)) }
  fleet
}

test "a car goes quiet 20 minutes after it was due at its next stop" {
  expect status_at(sam_at(1), "11:05") is :on_the_way and status_at(sam_at(1), "11:06") is :quiet
  expect status_at(sam_at(2), "11:20") is :on_the_way and status_at(sam_at(2), "11:21") is :quiet
}

test "nobody is late before the convoy sets off" {
  expect status_at(sam_at(none), "09:50") is :not_set_off
  expect status_at(sam_at(none), "09:51") is :quiet
  expect status_at(sam_at(0, "09:01"), "10:20") is :on_the_way
  expect status_at(sam_at(0, "09:01"), "10:21") is :quiet
}

test "a word from between stops ends the quiet" {
  var fleet = sam_at(1)
  fleet.update_load("sam", seats(3), today_at("11:10"))
  expect status_at(fleet, "12:15") is :on_the_way and status_at(fleet, "12:16") is :quiet
}

test "a car that has arrived or broken down is never quiet" {
  expect status_at(sam_at(4), "23:00") is :arrived
  var fleet = Convoy()
  strand(edit fleet, "sam", waiting_at(1, 2))
  expect status_at(fleet, "23:00") is :broken_down
}

test "a car is expected after the legs that it has left" {
  plan = sample_plan()
  expect arrival(plan, sam_at(none).car("sam")) is none
  expect arrival(plan, sam_at(0, "09:01").car("sam")) == today_at("12:25")
  expect arrival(plan, sam_at(2, "11:00").car("sam")) == today_at("12:40")
  expect arrival(plan, sam_at(4, "12:10").car("sam")) == today_at("12:10")

  var held_up = sam_at(2, "11:00")
  held_up.update_load("sam", seats(3), today_at("12:30"))
  expect arrival(plan, held_up.car("sam")) == today_at("13:10")
}

test "a car that waits for the convoy at a stop up the road isn't late before the convoy sets off" {
  expect status_at(sam_at(1, "07:00"), each("09:29", "10:35")) is :on_the_way
  expect status_at(sam_at(1, "07:00"), "10:36") is :quiet
}

test "a car that's repaired at the stop where it checked in has the whole leg still to drive" {
  var fleet = sam_at(2, "10:00")
  fleet.break_down("sam", "id", waiting_at(2, 2), today_at("10:05"))
  fleet.resume(sample_plan(), "sam", seats(3), today_at("12:00"))
  expect arrival(sample_plan(), fleet.car("sam")) == today_at("13:40")
}

// Sam's car broke down on the road after this stop, and is moving again.
fn sam_repaired(plan: Plan, position: Size, minutes_past: MinutesPast?, clock: Str) -> Convoy {
  var fleet = Convoy()
  strand(edit fleet, "sam", waiting_past(position, minutes_past, 2))
  fleet.resume(plan, "sam", seats(2), today_at(clock))
  fleet
}

fn with_leg_after_keele(minutes: Minutes) -> Plan {
  var plan = sample_plan()
  plan.stops[1].minutes = minutes
  plan
}

test "a car that's repaired on the road has only the rest of that leg to drive" {
  plan = sample_plan()
  expect arrival(plan, sam_repaired(plan, 1, 35, "10:40").car("sam")) == today_at("12:30")
  expect arrival(plan, sam_repaired(plan, 1, none, "10:40").car("sam")) == today_at("12:43")
  expect arrival(plan, sam_repaired(plan, 3, 40, "12:10").car("sam")) == today_at("12:10")

  // It has left the meeting point, so it doesn't wait for the convoy.
  expect arrival(plan, sam_repaired(plan, 0, 10, "09:15").car("sam")) == today_at("12:00")
}

test "a car stays at the minutes where it was seen if the leg is retimed, or else at the leg's end" {
  (plan, shorter, longer) = (sample_plan(), with_leg_after_keele(30), with_leg_after_keele(60))
  expect arrival(shorter, sam_repaired(plan, 1, 35, "10:40").car("sam")) == today_at("12:20")
  expect arrival(longer, sam_repaired(plan, 1, none, "10:40").car("sam")) == today_at("12:58")
  expect arrival(longer, sam_repaired(shorter, 1, 35, "10:40").car("sam")) == today_at("12:50")
}

test "a car that was seen on the road before there were minutes counts as halfway" {
  car = sam_repaired(sample_plan(), 1, 35, "10:40").car("sam")
  older = Car { ..car, sighting: car.sighting.map(it => Sighting { spot: it.spot, at: it.at }) }
  expect arrival(sample_plan(), older) == today_at("12:43")
}

test "a pickup puts a car at the group's minutes, whatever the group says afterward" {
  var fleet = sam_at(1, "09:55")
  strand(edit fleet, "dana", waiting_past(1, 20, 5))
  fleet.accept("sam", "dana", 2, today_at("10:31"))
  fleet.confirm_aboard(sample_plan(), "sam", "dana", 2, today_at("10:45"))
  fleet.change_report("dana", waiting_past(1, 40, 3))
  expect arrival(sample_plan(), fleet.car("sam")) == today_at("12:50")
}

test "a car is due with a group after the drive to it, or before if it was further along" {
  var fleet = sam_repaired(sample_plan(), 1, 35, "10:40")
  (report, expected) = each(
    (waiting_past(1, 20, 1), "10:25"),
    (waiting_past(1, none, 1), "10:27"),
    (waiting_past(1, 45, 1), "10:50"),
    (waiting_at(2, 1), "10:50"),
    (waiting_past(3, 5, 1), "11:55"),
  )
  strand(edit fleet, "dana", report)
  expect due(sample_plan(), fleet, "sam", "dana") == today_at(expected)
}

test "a late word from a car only puts it back for groups at or beyond its next stop" {
  var fleet = sam_at(1)
  fleet.update_load("sam", seats(3), today_at("11:00"))
  (report, expected) = each(
    (waiting_at(1, 1), "10:00"),
    (waiting_past(1, 45, 1), "10:45"),
    (waiting_at(2, 1), "11:00"),
    (waiting_past(2, 10, 1), "11:10"),
  )
  strand(edit fleet, "dana", report)
  expect due(sample_plan(), fleet, "sam", "dana") == today_at(expected)
}

test "a car that's still coming is due no earlier than that, with that group alone, until it moves" {
  var fleet = sam_at(1)
  for stranded in ["dana", "eve"] { strand(edit fleet, stranded, waiting_past(1, 20, 2)) }
  plan = sample_plan()
  fleet.say_still_coming("sam", "dana", today_at("10:05"))
  expect due(plan, fleet, "sam", "dana") == today_at("10:20")

  if each(false, true) {
    fleet.say_still_coming("sam", "dana", today_at("10:35"))
  } else {
    fleet.accept("sam", "dana", 1, today_at("10:35"))
  }

  expect fleet.car("sam").heard_at == today_at("10:35")
  expect due(plan, fleet, "sam", "eve") == today_at("10:20")
  fleet.change_report("dana", waiting_past(1, 10, 1), ruled_out: ["sam"])
  expect due(plan, fleet, "sam", "dana") == today_at("10:35")

  fleet.change_report("dana", waiting_at(2, 1))
  fleet.change_report("dana", waiting_past(1, 10, 1))
  expect due(plan, fleet, "sam", "dana") == today_at("10:10")
}

test "a car that hasn't set off has no due time, even if it's coming" {
  var fleet = sam_at(none)
  strand(edit fleet, "dana", waiting_at(0, 2))
  fleet.accept("sam", "dana", 1, today_at("10:35"))
  expect due(sample_plan(), fleet, "sam", "dana") is none
}

test "a car that would reach the ground at the very moment of kickoff isn't late" {
  var fleet = sam_at(1, "10:35")
  strand(edit fleet, "dana", waiting_past(1, 20, 2))
  moments = [today_at("10:55"), today_at("10:55") + 1us]
  expect moments.map(now => times(sample_plan(), fleet, "sam", "dana", now)?.is_late)
    == [some(false), some(true)]
}

type Delay = Int where 0 <= it <= 120

// Sam's car is repaired at `spot` at noon, or picks Eve up there. Raj checked in at that stop at
// 11:00, and Dana's group is further on.
fn seen_at_noon(spot: Spot, checked_in: Moment?, is_repair: Bool) -> Convoy {
  var fleet = Convoy()
  for driver in ["sam", "raj"] { add_car_at(edit fleet, driver, none, 3) }
  if checked_in is some(at) { fleet.check_in("sam", spot.position, seats(3), at) }
  fleet.check_in("raj", spot.position, seats(3), today_at("11:00"))
  (report, noon) = (Report { spot, waiting: 1 }, today_at("12:00"))
  if is_repair {
    fleet.break_down("sam", "id", report, noon)
    fleet.resume(sample_plan(), "sam", seats(3), noon)
  } else {
    strand(edit fleet, "eve", report)
    fleet.accept("sam", "eve", 1, noon)
    fleet.confirm_aboard(sample_plan(), "sam", "eve", 1, noon)
  }

  strand(edit fleet, "dana", waiting_at(3, 1, is_on_road: true))
  fleet
}

test "after a pickup or a repair, an earlier check-in there makes no difference" (
  position: Position,
  is_on_road: Bool,
  delay: Delay,
  is_repair: Bool,
) {
  (plan, spot, noon) = (sample_plan(), Spot { position, is_on_road }, today_at("12:00"))
  early = seen_at_noon(spot, noon - 1m * delay, is_repair)
  direct = seen_at_noon(spot, none, is_repair)
  halfway = if is_on_road { 1m * (plan.stops[position].minutes / 2) } else { 0s }
  expect arrival(plan, early.car("sam")) == noon + plan.drive(position, plan.ground()) - halfway
  expect arrival(plan, early.car("sam")) == arrival(plan, direct.car("sam"))
  expect proposed_to(early, "dana") == proposed_to(direct, "dana")
}

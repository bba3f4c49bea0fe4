import ./fixtures {
  add_car_at, proposed_to, sample_plan, seats, strand, today_at, waiting_at, waiting_past,
}

fn asked(fleet: Convoy, stranded: Str = "dana", now: Moment? = none) -> List<Text> {
  proposed_to(fleet, stranded, now).map(proposal => "{proposal.driver} {proposal.fans}")
}

test "the nearest cars are asked first, and the rest are backups" {
  var fleet = Convoy()
  add_car_at(edit fleet, "at-home", none, 4)
  add_car_at(edit fleet, "far", 0, 4)
  add_car_at(edit fleet, "past", 3, 4)
  add_car_at(edit fleet, "near", 2, 1)
  add_car_at(edit fleet, "full", 2, 0)
  add_car_at(edit fleet, "middle", 1, 2)
  strand(edit fleet, "dana", waiting_at(2, 5, is_on_road: each(false, true)))
  expect asked(fleet) == ["near 1", "middle 2", "far 2", "at-home 0"]

  fleet.decline_or_call_off("middle", "dana")
  expect asked(fleet) == ["near 1", "far 4", "at-home 0"]

  fleet.accept("far", "dana", 3, today_at("10:40"))
  expect asked(fleet) == ["near 1", "far 1", "at-home 0"]

  fleet.accept("middle", "dana", 2, today_at("10:40"))
  expect asked(fleet).is_empty()
}

test "seats that are promised to another group aren't proposed, and nor is that group's car" {
  var fleet = Convoy()
  add_car_at(edit fleet, "sam", 0, 3)
  strand(edit fleet, "eve", waiting_at(1, 2))
  strand(edit fleet, "dana", waiting_at(2, 4))
  fleet.accept("sam", "eve", 2, today_at("10:40"))
  expect asked(fleet) == ["sam 1"]
}

test "a car that declined is asked again once the group has moved" {
  var fleet = Convoy()
  add_car_at(edit fleet, "sam", 0, 3)
  strand(edit fleet, "dana", waiting_at(1, 4, is_on_road: true))
  fleet.decline_or_call_off("sam", "dana")
  fleet.change_report("dana", waiting_at(1, 3, is_on_road: true))
  expect asked(fleet).is_empty()
  fleet.change_report("dana", waiting_at(2, 3))
  expect asked(fleet) == ["sam 3"]
}

test "between cars from one stop, the earlier is nearer, unless the group is at that stop" {
  var fleet = Convoy()
  for driver in ["second", "first", "third"] { add_car_at(edit fleet, driver, none, 1) }
  fleet.check_in("first", 1, seats(1), today_at("10:00"))
  fleet.check_in("second", 1, seats(1), today_at("10:05"))
  fleet.check_in("third", 1, seats(1), today_at("10:10"))
  strand(edit fleet, "dana", each(waiting_at(2, 1), waiting_at(1, 1, is_on_road: true)))
  expect asked(fleet) == ["first 1", "second 0", "third 0"]
  fleet.change_report("dana", waiting_at(1, 1))
  expect asked(fleet, now: today_at("10:10")) == ["third 1", "second 0", "first 0"]
}

test "nobody is proposed to a car that hasn't broken down" {
  var fleet = Convoy()
  for driver in ["sam", "dana"] { add_car_at(edit fleet, driver, 1, 3) }
  expect asked(fleet).is_empty()
}

test "a car that's added again needs a check-in to be proposed, unless it had never set off" {
  var fleet = Convoy()
  strand(edit fleet, "dana", waiting_at(1, 4))
  add_car_at(edit fleet, "at-home", none, 1)
  add_car_at(edit fleet, "past", 2, 1)
  strand(edit fleet, "towed", waiting_at(2, 0))
  for driver in ["at-home", "past", "towed"] {
    fleet.remove_car(driver)
    add_car_at(edit fleet, driver, none, 1)
  }

  expect asked(fleet) == ["at-home 1"]
  fleet.check_in("past", 0, seats(1), today_at("10:40"))
  expect asked(fleet) == ["past 1", "at-home 1"]
  fleet.undo_check_in("past", today_at("10:41"))
  expect asked(fleet) == ["at-home 1"]
}

test "a car that's repaired on the road after a stop isn't proposed to a group at that stop" {
  var fleet = Convoy()
  add_car_at(edit fleet, "sam", 1, 3)
  strand(edit fleet, "eve", waiting_at(2, 1, is_on_road: true))
  fleet.resume(sample_plan(), "eve", seats(4), today_at("10:40"))
  strand(edit fleet, "dana", waiting_at(2, 4))
  expect asked(fleet) == ["sam 3"]
  fleet.change_report("dana", waiting_at(2, 4, is_on_road: true))
  expect asked(fleet) == ["eve 4", "sam 0"]
}

test "a car that stood broken down at a stop isn't nearer than one that left it meanwhile" {
  var fleet = Convoy()
  add_car_at(edit fleet, "held-up", 1, 1)
  fleet.break_down("held-up", "id", waiting_at(1, 2), today_at("10:05"))
  add_car_at(edit fleet, "sam", none, 1)
  fleet.check_in("sam", 1, seats(1), today_at("11:55"))
  fleet.resume(sample_plan(), "held-up", seats(1), today_at("12:00"))
  strand(edit fleet, "dana", waiting_at(2, 1))
  expect asked(fleet) == ["sam 1", "held-up 0"]
  fleet.change_report("dana", waiting_at(1, 1))
  expect asked(fleet, now: today_at("12:00")) == ["held-up 1", "sam 0"]
}

test "a car that has just taken some of a group on the road is still the nearest to the rest" {
  var fleet = Convoy()
  for driver in ["raj", "sam"] { add_car_at(edit fleet, driver, 1, 2) }
  strand(edit fleet, "dana", waiting_at(1, 2, is_on_road: true))
  fleet.accept("sam", "dana", 1, today_at("10:30"))
  fleet.confirm_aboard(sample_plan(), "sam", "dana", 1, today_at("10:30"))
  expect asked(fleet, now: today_at("10:30")) == ["sam 1", "raj 0"]
}

// Raj checked in at Keele at 10:00, and Sam was repaired 40 minutes past it at 10:50.
fn raj_and_sam() -> Convoy {
  var fleet = Convoy()
  add_car_at(edit fleet, "raj", 1, 2)
  strand(edit fleet, "sam", waiting_past(1, 40, 1))
  fleet.resume(sample_plan(), "sam", seats(2), today_at("10:50"))
  fleet
}

test "two cars from one stop are level once both are due, and then the one on the road is first" {
  var fleet = raj_and_sam()
  strand(edit fleet, "dana", waiting_at(2, 1))
  expect asked(fleet, now: today_at("10:54")) == ["raj 1", "sam 0"]
  expect asked(fleet, now: today_at("10:55")) == ["sam 1", "raj 0"]
}

test "a quiet car that should be there sooner keeps its place, as a backup" {
  var fleet = raj_and_sam()
  strand(edit fleet, "dana", waiting_at(3, 1))
  expect asked(fleet, now: today_at("11:06")) == ["raj 0", "sam 1"]
}

test "the first group gets the nearest car, even if no other can reach the second" {
  var fleet = Convoy()
  add_car_at(edit fleet, "near", 1, 2)
  add_car_at(edit fleet, "far", 0, 2)

  // These are reported at the very same moment.
  for driver in ["eve", "dana"] { strand(edit fleet, driver, waiting_at(2, 2)) }
  fleet.decline_or_call_off("far", "dana")
  expect asked(fleet, stranded: "eve") == ["near 2", "far 0"] and asked(fleet) == ["near 0"]

  // A group keeps its turn when it moves, and loses it when its car is repaired.
  fleet.change_report("eve", waiting_at(3, 1))
  expect asked(fleet, stranded: "eve") == ["near 1", "far 0"] and asked(fleet) == ["near 1"]
  fleet.resume(sample_plan(), "eve", seats(0), today_at("10:30"))
  fleet.break_down("eve", "again", waiting_at(3, 1), today_at("10:30"))
  expect asked(fleet, stranded: "eve") == ["near 0", "far 1"] and asked(fleet) == ["near 2"]
}

test "a car that hasn't set off is asked until the very moment that it goes quiet" {
  var fleet = Convoy()
  add_car_at(edit fleet, "at-home", none, 4)
  strand(edit fleet, "dana", waiting_at(1, 3))
  times = [today_at("09:50"), today_at("09:50") + 1ms]
  expect times.map(now => propose(sample_plan(), fleet, now).appeals[0].proposals[0].fans) == [3, 0]
}

// ## Cars that have probably passed

test "a car is asked until ten minutes after it's due, and then goes behind even one at home" {
  var fleet = Convoy()
  add_car_at(edit fleet, "near", 1, 2)
  add_car_at(edit fleet, "far", 0, 2)
  add_car_at(edit fleet, "at-home", none, 2)
  fleet.update_load("at-home", seats(2), today_at("10:20"))
  strand(edit fleet, "dana", waiting_past(1, 20, 3))
  expect asked(fleet, now: today_at("10:30")) == ["near 2", "far 1", "at-home 0"]
  expect asked(fleet, now: today_at("10:30") + 1us) == ["far 2", "at-home 1", "near 0"]
}

test "a car from an earlier stop is still asked when it's overdue" {
  var fleet = Convoy()
  add_car_at(edit fleet, "sam", 0, 2)
  strand(edit fleet, "dana", each(waiting_at(1, 2), waiting_past(1, 0, 2)))
  expect progress.is_overdue(sample_plan(), fleet, "sam", "dana", today_at("10:45"))
  expect asked(fleet, now: today_at("10:45")) == ["sam 2"]
}

test "a car that has probably passed one group is asked by another on the same stretch" {
  var fleet = Convoy()
  add_car_at(edit fleet, "sam", 1, 2)
  strand(edit fleet, "eve", waiting_past(1, 5, 2))
  strand(edit fleet, "dana", waiting_past(1, 40, 2))
  expect asked(fleet, stranded: "eve", now: today_at("10:30")) == ["sam 0"]
  expect asked(fleet, now: today_at("10:30")) == ["sam 2"]
}

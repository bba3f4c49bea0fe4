import ./fixtures {
  add_car_at, later, sam_is_fetching_two, sample_plan, seats, strand, today_at, waiting_at,
}

// ## Driving

test "a check-in moves a car forward with its new numbers, and never back" {
  var fleet = Convoy()
  add_car_at(edit fleet, "sam", none, 3)
  expect fleet.car("sam").position() == not_set_off

  fleet.check_in("sam", 2, seats(1, passengers: 3), today_at("10:45"))
  expect fleet.check_in("sam", each(0, 1, 2), seats(4), today_at("10:46")) fails e
    and e.message.contains("already checked in")
  expect fleet.car("sam").position() == 2 and fleet.car("sam").load == seats(1, passengers: 3)
}

test "a check-in can be taken back for ten minutes" {
  var fleet = Convoy()
  add_car_at(edit fleet, "sam", 1, 3)
  fleet.check_in("sam", 3, seats(3), today_at("10:45"))
  expect fleet.undo_check_in("sam", today_at("10:56")) fails _

  fleet.undo_check_in("sam", today_at("10:55"))
  expect fleet.car("sam").position() == 1
  expect fleet.undo_check_in("sam", today_at("10:55")) fails _
}

test "nobody has two cars, and one that has left can't check in" {
  var fleet = Convoy()
  add_car_at(edit fleet, "sam", 1, 3)
  expect add_car_at(edit fleet, "sam", none, 2) fails e and e.message.contains("already have a car")
  fleet.remove_car("sam")
  expect fleet.check_in("sam", 2, seats(3), today_at("10:45")) fails e
    and e.message == "That car is no longer in the convoy."
}

// ## Breakdowns and pickups

test "a promise uses up seats and need, and rescues nobody" {
  fleet = sam_is_fetching_two()
  expect fleet.free_seats("sam") == 1 and fleet.needing_ride("dana") == 2
  expect fleet.breakdown("dana").report.waiting == 4 and fleet.rescues.is_empty()
}

test "a seat can't be promised to two groups" {
  var fleet = sam_is_fetching_two()
  strand(edit fleet, "eve", waiting_at(3, 3))
  expect fleet.accept("sam", "eve", 2, later()) fails e
    and e.message == "You have 1 seat left to offer."
  fleet.accept("sam", "eve", 1, later())
  expect fleet.free_seats("sam") == 0 and fleet.needing_ride("eve") == 2
}

test "a group isn't promised more seats than it needs" {
  var fleet = sam_is_fetching_two()
  add_car_at(edit fleet, "raj", 2, 6)
  expect fleet.accept("raj", "dana", 3, later()) fails e and e.message.contains("take 2 at most")
  fleet.accept("raj", "dana", 2, later())
  expect fleet.accept("sam", "dana", 1, later()) fails e and e.message.contains("all have a ride")
}

test "a car that has passed or broken down can't accept, even its own group" {
  var fleet = sam_is_fetching_two()
  add_car_at(edit fleet, "raj", 3, 6)
  strand(edit fleet, "eve", waiting_at(1, 1))
  expect fleet.accept(each("raj", "eve", "dana", "nobody"), "dana", 1, later()) fails _
}

test "a car that has passed, broken down or must check in can't be still coming" {
  var fleet = sam_is_fetching_two()
  add_car_at(edit fleet, "raj", 3, 6)
  strand(edit fleet, "eve", waiting_at(1, 1))
  add_car_at(edit fleet, "kim", 1, 1)
  fleet.remove_car("kim")
  add_car_at(edit fleet, "kim", none, 1)
  (driver, why) = each(("raj", "beyond"), ("eve", "broken down"), ("kim", "Check in first"))
  expect fleet.say_still_coming(driver, "dana", later()) fails e and e.message.contains(why)
}

test "a car can't drive past its pickup, or give the promised seats away" {
  var fleet = sam_is_fetching_two()
  expect fleet.check_in("sam", 3, seats(3), later()) fails e
    and e.message.contains("promised a pickup")
  expect fleet.check_in("sam", 2, seats(1), later()) fails e
    and e.message.contains("promised 2 seats")
  expect fleet.update_load("sam", seats(1), later()) fails e
    and e.message.contains("promised 2 seats")
  fleet.check_in("sam", 2, seats(2), later())
  expect fleet.needing_ride("dana") == 2
}

test "if only some get in, the rest need a ride again, and the promise is spent" {
  var fleet = sam_is_fetching_two()
  expect fleet.confirm_aboard(sample_plan(), "sam", "dana", 3, later()) fails _
  fleet.confirm_aboard(sample_plan(), "sam", "dana", 1, later())
  expect fleet.needing_ride("dana") == 3 and fleet.rescues.map(it => it.fans) == [1]
  expect fleet.car("sam").load == seats(2, passengers: 2) and fleet.car("sam").position() == 2
  expect fleet.confirm_aboard(sample_plan(), "sam", "dana", 1, later()) fails calls.CallError(e)
    and e.message == "That pickup has already been confirmed or called off."
}

test "a pickup waits for its own car's promise further back, and not for another car's" {
  var fleet = sam_is_fetching_two()
  strand(edit fleet, "eve", waiting_at(3, 2))
  fleet.accept("sam", "eve", 1, later())
  expect fleet.confirm_aboard(sample_plan(), "sam", "eve", 1, later()) fails OutOfOrder {
    stranded: "dana",
  }

  add_car_at(edit fleet, "raj", 0, 1)
  fleet.accept("raj", "eve", 1, later())
  fleet.confirm_aboard(sample_plan(), "raj", "eve", 1, later())
  expect fleet.needing_ride("dana") == 2
}

test "fans need a ride again if their car breaks down, leaves, declines or is left ahead" {
  var fleet = sam_is_fetching_two()
  add_car_at(edit fleet, "raj", 0, 1)
  fleet.accept("raj", "dana", 1, later())
  match each(0..4) {
    0 => fleet.break_down("sam", "second", waiting_at(1, 2), later())
    1 => fleet.remove_car("sam")
    2 => fleet.decline_or_call_off("sam", "dana")
    else => fleet.change_report("dana", waiting_at(0, 4, is_on_road: true))
  }

  expect fleet.pickups == [Pickup { rescuer: "raj", stranded: "dana", fans: 1 }]
}

test "a group can't shrink below what's promised, or vanish while it waits" {
  var fleet = sam_is_fetching_two()
  expect fleet.change_report("dana", waiting_at(2, 1)) fails e
    and e.message.contains("coming for 2")
  expect fleet.remove_car("dana") fails e and e.message.contains("still stranded")
  fleet.change_report("dana", waiting_at(2, 2), ruled_out: ["sam"])
  fleet.confirm_aboard(sample_plan(), "sam", "dana", 2, later())
  fleet.remove_car("dana")
  expect fleet.breakdowns.size == 0 and fleet.rescues.size == 1
}

test "a repaired car frees the seats that were promised, and goes on from where it stopped" {
  var fleet = sam_is_fetching_two()
  expect fleet.check_in("dana", 3, seats(0), later()) fails e and e.message.contains("broken down")
  fleet.resume(sample_plan(), "dana", seats(1, passengers: 3), later())
  expect fleet.free_seats("sam") == 3 and fleet.car("dana").position() == 2
  expect fleet.break_down("dana", "again", waiting_at(1, 4), later()) fails e
    and e.message.contains("checked in beyond")
}

test "a car that was seen at a pickup can't be put back down the road" {
  var fleet = sam_is_fetching_two()
  fleet.confirm_aboard(sample_plan(), "sam", "dana", 2, later())
  expect fleet.undo_check_in("sam", later()) fails e and e.message.contains("not after a pickup")
  fleet.check_in("sam", 3, seats(1), later())
  fleet.undo_check_in("sam", later())
  expect fleet.car("sam").position() == 2
}

test "a pickup on the road after a stop waits for one at that stop, and then leaves it behind" {
  var fleet = sam_is_fetching_two()
  strand(edit fleet, "eve", waiting_at(2, 2, is_on_road: true))
  fleet.accept("sam", "eve", 1, later())
  expect fleet.confirm_aboard(sample_plan(), "sam", "eve", 1, later()) fails OutOfOrder {
    stranded: "dana",
  }

  fleet.decline_or_call_off("sam", "dana")
  fleet.confirm_aboard(sample_plan(), "sam", "eve", 1, later())
  expect fleet.needing_ride("dana") == 4
  expect fleet.accept("sam", "dana", 1, later()) fails e and e.message.contains("beyond")
  fleet.accept("sam", "eve", 1, later())
}

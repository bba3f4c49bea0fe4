import ./fixtures { add_car_at, seats, today_at }

// ## Driving

test "a check-in moves a car forward with its new numbers, and never back" {
  var fleet = Convoy()
  add_car_at(edit fleet, "sam", none, 3)
  expect fleet.car("sam").position() == not_set_off

  fleet.check_in("sam", 2, seats(1, passengers: 3), today_at("10:45"))
  expect fleet.check_in("sam", each(0, 1, 2), seats(4), today_at("10:46")) fails e
    and e.message.contains("already checked in")
  expect fleet.car("sam").position() == 2 and fleet.car("sam").load == seats(1, passengers: 3)
}

test "a check-in can be taken back for ten minutes" {
  var fleet = Convoy()
  add_car_at(edit fleet, "sam", 1, 3)
  fleet.check_in("sam", 3, seats(3), today_at("10:45"))
  expect fleet.undo_check_in("sam", today_at("10:56")) fails _

  fleet.undo_check_in("sam", today_at("10:55"))
  expect fleet.car("sam").position() == 1
  expect fleet.undo_check_in("sam", today_at("10:55")) fails _
}

test "nobody has two cars, and one that has left can't check in" {
  var fleet = Convoy()
  add_car_at(edit fleet, "sam", 1, 3)
  expect add_car_at(edit fleet, "sam", none, 2) fails e and e.message.contains("already have a car")
  fleet.remove_car("sam")
  expect fleet.check_in("sam", 2, seats(3), today_at("10:45")) fails e
    and e.message == "That car is no longer in the convoy."
}

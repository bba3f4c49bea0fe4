// The convoy sets off at 09:30, and its legs take 30, 45, 60 and 40 minutes.
import ./fixtures { add_car_at, sample_plan, seats, strand, today_at, waiting_at }

fn status_at(fleet: Convoy, clock: Str) -> Status {
  status(sample_plan(), fleet, "sam", today_at(clock))
}

fn sam_at(position: Size?, clock: Str = "10:00") -> Convoy {
  var fleet = Convoy()
  add_car_at(edit fleet, "sam", none, 3)
  if position is some(place) { fleet.check_in("sam", place, seats(3), today_at(clock)) }
  fleet
}

test "a car goes quiet 20 minutes after it was due at its next stop" {
  expect status_at(sam_at(1), "11:05") is :on_the_way and status_at(sam_at(1), "11:06") is :quiet
  expect status_at(sam_at(2), "11:20") is :on_the_way and status_at(sam_at(2), "11:21") is :quiet
}

test "nobody is late before the convoy sets off" {
  expect status_at(sam_at(none), "09:50") is :not_set_off
  expect status_at(sam_at(none), "09:51") is :quiet
  expect status_at(sam_at(0, "09:01"), "10:20") is :on_the_way
  expect status_at(sam_at(0, "09:01"), "10:21") is :quiet
}

test "a word from between stops ends the quiet" {
  var fleet = sam_at(1)
  fleet.update_load("sam", seats(3), today_at("11:10"))
  expect status_at(fleet, "12:15") is :on_the_way and status_at(fleet, "12:16") is :quiet
}

test "a car that has arrived or broken down is never quiet" {
  expect status_at(sam_at(4), "23:00") is :arrived
  var fleet = Convoy()
  strand(edit fleet, "sam", waiting_at(1, 2))
  expect status_at(fleet, "23:00") is :broken_down
}

test "a car is expected after the legs that it has left" {
  plan = sample_plan()
  expect arrival(plan, sam_at(none).car("sam")) is none
  expect arrival(plan, sam_at(0, "09:01").car("sam")) == today_at("12:25")
  expect arrival(plan, sam_at(2, "11:00").car("sam")) == today_at("12:40")
  expect arrival(plan, sam_at(4, "12:10").car("sam")) == today_at("12:10")

  var held_up = sam_at(2, "11:00")
  held_up.update_load("sam", seats(3), today_at("12:30"))
  expect arrival(plan, held_up.car("sam")) == today_at("13:10")
}

test "a car that waits for the convoy at a stop up the road isn't late before the convoy sets off" {
  expect status_at(sam_at(1, "07:00"), each("09:29", "10:35")) is :on_the_way
  expect status_at(sam_at(1, "07:00"), "10:36") is :quiet
}

test "a car that's repaired at the stop where it checked in has the whole leg still to drive" {
  var fleet = sam_at(2, "10:00")
  fleet.break_down("sam", "id", waiting_at(2, 2), today_at("10:05"))
  fleet.resume("sam", seats(3), today_at("12:00"))
  expect arrival(sample_plan(), fleet.car("sam")) == today_at("13:40")
}

// The small pieces that show a car, wherever it's mentioned.
import icons { Icon }
import locale
import ../../share/plan { Plan }
import ../../src/board { Board, ShownCar }
import ../../src/groups { Group }
import ../../src/progress { Status, Times }

pub fn car_of(board: Board, driver: Str) -> ShownCar {
  board.cars.first_where(car => car.driver == driver)
    else panic("the board has every car that it names")
}

pub fn is_fetching(group: Group, car: ShownCar) -> Bool {
  group.promises.any(shown => shown.promise.rescuer == car.driver)
}

pub table status_label(status: Status) -> Str {
  :not_set_off => "Not set off"
  :on_the_way  => "On the way"
  :quiet       => "Gone quiet"
  :broken_down => "Broken down"
  :arrived     => "Arrived"
}

pub view StatusBadge(status: Status) {
  <span
    class="badge"
    class.warning={status is :quiet}
    class.danger={status is :broken_down}
    class.success={status is :arrived}
  >
    {status_label(status)}
  </span>
}

pub view ExpectedTimes(times: Times) {
  <small class="times">
    "With the group ~{locale.moment_time(times.at_group)}, at the ground ~{locale.moment_time(times.at_ground)}"
    if times.is_late { ", " <b class="danger">"after kickoff"</b> }
  </small>
}

pub view CallLink(car: ShownCar) {
  if not car.is_mine and Href.tel(car.details.phone) is some(link) {
    <a class="button icon" href={link} aria-label="Call {car.name}" title={car.details.phone}>
      <Icon name={icons.phone}/>
    </a>
  }
}

pub fn describe_latest_check_in(plan: Plan, car: ShownCar) -> Text {
  latest = car.check_ins.last() else return "No check-in yet"
  "Checked in at {plan.name_at(latest.position)}, {locale.moment_time(latest.at)}"
}

pub fn free_seats(count: Int) -> Text {
  if count == 0 { "no free seats" } else { count.with_noun("free seat", "free seats") }
}

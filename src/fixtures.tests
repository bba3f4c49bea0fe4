// The trip that the tests take, and the helpers that need no server. A scene starts on Monday
// 2027-03-01, just after 09:00 UTC.
import time
import ../share/breakdown { MinutesPast, Place, Report, ReportForm, Spot }
import ../share/car { Count, Details, Load }
import ../share/plan { Plan, Stop }
import ./convoy { Convoy }
import ./proposals { Proposal, propose }

// For generated tests: the position of a stop before the ground, and a few fans or seats.
pub type Position = Int where 0 <= it <= 3
pub type Few = Int where 1 <= it <= 3

// A time of day, such as "09:30", on the day that a scene starts.
pub fn today_at(clock: Str) -> Moment {
  time.parse("2027-03-01T{clock}:00Z") else panic("that isn't a time of day")
}

// A time after the check-ins and breakdowns that the helpers below make.
pub fn later() -> Moment { today_at("10:40") }

// The legs all differ, so that a test notices if the wrong one is used.
pub fn sample_plan() -> Plan {
  Plan {
    opponent: "Carlisle United",
    departure: today_at("09:30"),
    kickoff: today_at("13:00"),
    meeting_point: "Club car park",
    stops: [
      Stop { id: 1, name: "Keele", minutes: 30 },
      Stop { id: 2, name: "Charnock Richard", minutes: 45 },
      Stop { id: 3, name: "Tebay", minutes: 60 },
      Stop { id: 4, name: "Brunton Park", minutes: 40 },
    ],
  }
}

pub fn seats(empty_seats: Count, passengers: Count = 1) -> Load { Load { passengers, empty_seats } }

// Adds a car that checked in at `position` at 10:00, or one that hasn't set off.
pub fn add_car_at(edit fleet: Convoy, driver: Str, position: Size?, empty_seats: Count) {
  fleet.add_car(driver, Details { description: "A car" }, seats(empty_seats), today_at("09:00"))
  if position is some(stop) {
    fleet.check_in(driver, stop, seats(empty_seats), today_at("10:00"))
  }
}

pub fn waiting_at(position: Size, waiting: Count, is_on_road: Bool = false) -> Report {
  Report { spot: Spot { position, is_on_road }, waiting }
}

pub fn waiting_past(position: Size, minutes_past: MinutesPast?, waiting: Count) -> Report {
  Report { ..waiting_at(position, waiting, is_on_road: true), minutes_past }
}

// A form that has been filled in with just this, even if its minutes aren't on the leg.
pub fn typed(report: Report) -> ReportForm {
  Report { spot, minutes_past, waiting, directions } = report
  ReportForm { place: [Place { spot, minutes_past }], waiting, directions }
}

// Adds a car that hasn't checked in anywhere, and has broken down.
pub fn strand(edit fleet: Convoy, driver: Str, report: Report) {
  add_car_at(edit fleet, driver, none, 2)
  fleet.break_down(driver, "{driver}-breakdown", report, today_at("10:30"))
}

// Dana's four are at stop 2. Sam is at stop 1 with three seats, and has promised them two.
pub fn sam_is_fetching_two() -> Convoy {
  var fleet = Convoy()
  strand(edit fleet, "dana", waiting_at(2, 4))
  add_car_at(edit fleet, "sam", 1, 3)
  fleet.accept("sam", "dana", 2, later())
  fleet
}

// With no time, this asks as of the convoy's departure, when no car can be quiet.
pub fn proposed_to(fleet: Convoy, stranded: Str, now: Moment? = none) -> List<Proposal> {
  plan = sample_plan()
  propose(plan, fleet, now else plan.departure).appeals
    .filter(it => it.stranded == stranded)
    .flat_map(it => it.proposals)
}

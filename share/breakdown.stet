// What a driver tells the board about a breakdown.
import ./car { Count }
import ./plan { Note, Plan }

// Where a group is waiting: at the stop that has this position, or on the road to the next one.
pub data Spot { position: Size, is_on_road: Bool }

pub fn Spot.is_beyond(self, other: Spot) -> Bool {
  (@position, @is_on_road) > (other.position, other.is_on_road)
}

// The position of the first stop beyond it.
pub fn Spot.next_stop(self) -> Int { @position + 1 }

// The drive from a stop to a place on the road after it.
pub type MinutesPast = Int
  where 0 <= it <= 600, "Enter from 0 minutes to the drive to the next stop."

// How far past its stop this spot counts as. The leg may have been shortened since `given` was.
pub fn Spot.minutes_along(self, plan: Plan, given: MinutesPast?) -> MinutesPast {
  if not @is_on_road { return 0 }
  leg = plan.leg_after(@position)
  min(given else (leg / 2), leg)
}

// `waiting` is how many fans are at the roadside now, whether or not a car is coming for them.
pub data Report {
  spot: Spot,
  waiting: Count,
  directions: Note = "",
  minutes_past: MinutesPast? = none,
}

pub fn Report.minutes_along(self, plan: Plan) -> MinutesPast {
  @spot.minutes_along(plan, @minutes_past)
}

// The code of the refusal at which the page asks whether any fans left in a promised car.
pub const ask_about_promises = "ask_about_promises"

pub const earlier_breakdown =
  "The breakdown that you were looking at is over, and that car has broken down again."

pub type Fans = Int where 1 <= it <= 60, "Enter a number from 1 to 60."

// Words that can follow "waiting", such as "at Tebay".
pub fn Spot.describe(self, plan: Plan) -> Text {
  here = plan.name_at(@position)
  if @is_on_road { "between {here} and {plan.name_at(@next_stop())}" } else { "at {here}" }
}

// The same for a group, with its minutes if it gave them.
pub fn Report.describe_place(self, plan: Plan) -> Text {
  if @minutes_past is none { return @spot.describe(plan) }
  "{@minutes_along(plan).with_noun("minute", "minutes")} past {plan.name_at(@spot.position)}"
}

// ## A report as its form holds it

// A spot together with its minutes.
pub data Place { spot: Spot, minutes_past: MinutesPast? }

// A form merges two people's changes field by field, but takes a list with no keys as one part. So
// a place is put in a list by itself, where one person's stop can't get the other's minutes.
pub type WholePlace = List<Place> where it.size == 1, "Choose one place."

pub data ReportForm { place: WholePlace, waiting: Count, directions: Note }

// If the leg has been shortened, the minutes that were saved would be refused, so they're cut too.
pub fn Report.as_form(self, plan: Plan) -> ReportForm {
  place = Place { spot: @spot, minutes_past: @minutes_past.map(_ => @minutes_along(plan)) }
  ReportForm { place: [place], waiting: @waiting, directions: @directions }
}

pub fn ReportForm.as_report(self) -> Report {
  Place { spot, minutes_past } = @place[0]
  Report { spot, minutes_past, waiting: @waiting, directions: @directions }
}

// The scoreboard at the top of a trip's screens.
import locale
import router
import widgets/relative_time { RelativeTime }
import ../../share/plan { Plan }
import ../../src/trips { ShownTrip }

pub view Scoreboard(plan: Plan, is_over: Bool) {
  <div class="scoreboard turf">
    <div>
      <p class="label">"Away at"</p>
      <h1>{plan.opponent}</h1>
      <p class="departure">
        "Sets off {locale.moment_date(plan.departure, :month_and_day)} at {locale.moment_time(plan.departure)} from {plan.meeting_point}"
      </p>
    </div>
    <div class="kickoff">
      <p class="label">"Kickoff"</p>
      <strong>{locale.moment_time(plan.kickoff)}</strong>
      <p>
        if is_over { "This trip is over" } else { <Countdown kickoff={plan.kickoff}/> }
      </p>
    </div>
  </div>
}

// RelativeTime drops the minutes, which matter on the day.
view Countdown(kickoff: Moment) {
  var now = Clock.now()

  task keep_time {
    loop {
      await sleep(1s)
      @now = Clock.now()
    }
  }

  if 0s < kickoff - @now <= 24h {
    "in {hours_and_minutes(kickoff - @now)}"
  } else {
    <RelativeTime at={kickoff}/>
  }
}

// To the nearest minute.
fn hours_and_minutes(left: Duration) -> Text {
  total = (left + 30s) / 1m
  (hours, minutes) = (total / 60, total % 60)
  match (hours, minutes) {
    (0, 0) => "less than a minute"
    (0, _) => minutes.with_noun("minute", "minutes")
    (_, 0) => hours.with_noun("hour", "hours")
    else => "{hours.with_noun("hour", "hours")} {minutes.with_noun("minute", "minutes")}"
  }
}

pub view TripHeader(trip: ShownTrip) {
  live section = router.segments().get(2) else "board"
  live alarm = if trip.fans_waiting > 0 and not trip.is_over {
    "({trip.fans_waiting} stranded) "
  } else {
    ""
  }

  <title>"{@alarm}Away at {trip.plan.opponent}"</title>
  <div class="trip-header">
    <Scoreboard plan={trip.plan} is_over={trip.is_over}/>
    <nav aria-label="This trip">
      <a href="/trips/{trip.id}" aria-current={if @section == "board" { "page" }}>
        "Board"
      </a>
      <a href="/trips/{trip.id}/cars" aria-current={if @section == "cars" { "page" }}>
        "Cars"
      </a>
      <a href="/trips/{trip.id}/travelers" aria-current={if @section == "travelers" { "page" }}>
        "Travelers"
      </a>
      if trip.may_organize {
        <a href="/trips/{trip.id}/plan" aria-current={if @section == "plan" { "page" }}>
          "Plan"
        </a>
      }
    </nav>
  </div>
}

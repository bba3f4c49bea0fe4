// What has happened on a trip, newest first.
import locale
import ../../src/board { ShownEvent }

pub view Latest(events: List<ShownEvent>, kickoff: Moment) {
  var shows_all = false
  live shown = if @shows_all { events } else { events[..min(6, events.size)] }

  <h2>"Latest"</h2>
  if events.is_empty() {
    <p class="empty">"Check-ins and pickups will be listed here."</p>
  }
  <ol class="events">
    for event in @shown {
      <li class="kind-{event.kind.name}">
        <p>
          {event.text}
          if event.by is some(name) { <small class="muted">" Entered by {name}."</small> }
        </p>
        <small class="muted">
          if locale.local_date(event.at) != locale.local_date(kickoff) {
            "{locale.moment_date(event.at, :month_and_day)}, "
          }
          {locale.moment_time(event.at)}
        </small>
      </li>
    }
  </ol>
  if @shown.size < events.size {
    <button class="link" on.click={@shows_all = true}>"Show earlier"</button>
  }
}

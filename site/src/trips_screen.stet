// The first screen, which lists someone's trips.
import icons { Icon }
import locale
import ../../src/account
import ../../src/trips { ShownTrip }
import ./layout { Shell }

view TripsScreen() at "/" in Shell {
  live all_trips = await Server.trips.list()
  live is_organizer = await Server.account.is_organizer()
  live coming = @all_trips.filter(trip => not trip.is_over)
  live past = @all_trips.filter(trip => trip.is_over).reversed()

  <header>
    <h1>"Away days"</h1>
    if @is_organizer {
      <a class="button primary" href="/new-trip"><Icon name={icons.plus}/>"Plan a trip"</a>
    }
  </header>
  if @coming.is_empty() {
    <p class="empty">
      if @is_organizer {
        "No trips are planned. List the stops to the next away game, and send its link to the club."
      } else {
        "You aren't on a trip at the moment. Ask your club's organizer for the link to the next one."
      }
    </p>
  }
  <ul class="tickets coming">
    for trip in @coming { <Ticket trip={trip}/> }
  </ul>
  if not @past.is_empty() {
    <section>
      <h2>"Past trips"</h2>
      <ul class="tickets past">
        for trip in @past { <Ticket trip={trip}/> }
      </ul>
    </section>
  }
}

view Ticket(trip: ShownTrip) {
  live plan = trip.plan

  <li>
    <a class="ticket" href="/trips/{trip.id}" aria-label={@plan.opponent}>
      <div class="stub">
        <strong>{locale.moment_date(@plan.kickoff, :month_and_day)}</strong>
        {locale.moment_time(@plan.kickoff)}
      </div>
      <div class="details">
        <h3>{@plan.opponent}</h3>
        <p class="route muted">"{@plan.meeting_point} to {@plan.name_at(@plan.ground())}"</p>
        if trip.fans_waiting > 0 and not trip.is_over {
          <span class="badge danger">"{trip.fans_waiting} stranded"</span>
        }
      </div>
    </a>
  </li>
}

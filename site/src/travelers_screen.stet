// Who is on a trip, and the link that lets others in.
import avatar { Avatar }
import browser
import icons { Icon }
import router
import widgets/dialog
import widgets/toasts
import ../../src/travelers { ListedTraveler }
import ../../src/trips { ShownTrip }
import ./layout { Shell }
import ./trip_header { TripHeader }

view TravelersScreen(trip_id: Text) at "/trips/{trip_id}/travelers" in Shell {
  live trip = await Server.trips.get(trip_id)
  live roster = await Server.travelers.roster(trip_id)

  <TripHeader trip={@trip}/>
  <div class="form-page stack">
    if @roster.link_code is some(code) and not @trip.is_over {
      <LinkCard trip_id={trip_id} code={code}/>
    }
    <h2>{@roster.travelers.size.with_noun("traveler", "travelers")}</h2>
    if @roster.travelers.is_empty() { <p class="empty">"Nobody has joined yet."</p> }
    <ul class="list">
      for traveler in @roster.travelers { <TravelerRow trip={@trip} traveler={traveler}/> }
    </ul>
  </div>
}

view LinkCard(trip_id: Text, code: Text) {
  var origin = ""
  live link: Text = "{@origin}/join/{code}"

  // The server draws this screen first, and only a browser knows the address that it was opened by.
  task find_origin { @origin = window.origin }

  fn copy_link() {
    if await Clipboard.write(@link) {
      toasts.show("The link has been copied.", kind: :success)
    } else {
      toasts.show(
        "Your browser wouldn't copy it. Select the link and copy it by hand.",
        kind: :warning,
      )
    }
  }

  fn replace_link() {
    detail = "The old one will stop working. Everyone who has joined stays on the trip."
    if await dialog.confirm("Replace the link?", detail: detail, accept: "Replace") {
      await Server.travelers.replace_link(trip_id)
    }
  }

  <div class="card stack">
    <hgroup>
      <h2>"Send this link to the club"</h2>
      <p>"Whoever has it can join, and see the cars and their drivers' phone numbers."</p>
    </hgroup>
    <input aria-label="Link to join" readonly value={@link}/>
    <div class="row">
      <button class="primary" on.click={await copy_link()}>
        <Icon name={icons.link}/>"Copy link"
      </button>
      <button class="ghost" on.click={await replace_link()}>"Replace link"</button>
    </div>
  </div>
}

view TravelerRow(trip: ShownTrip, traveler: ListedTraveler) {
  fn leave() {
    detail = if trip.is_over {
      "Your car stays on this past trip's board, and you can't join it again."
    } else {
      "Your car comes off the board, and you'll need the link to join again."
    }

    if await dialog.confirm(
      "Leave this trip?",
      detail: detail,
      accept: "Leave",
      is_destructive: true,
    ) {
      await Server.travelers.leave(trip.id)
      router.push("/")
    }
  }

  fn remove() {
    detail = if trip.is_over {
      "Their car stays on this past trip's board, and they can't join it again."
    } else {
      "Their car comes off the board. The trip gets a new link, so that they can't join again."
    }

    if await dialog.confirm(
      "Remove {traveler.name}?",
      detail: detail,
      accept: "Remove",
      is_destructive: true,
    ) {
      await Server.travelers.remove(trip.id, traveler.id)
    }
  }

  <li>
    <Avatar name={traveler.name}/>
    <div class="name">{traveler.name}</div>
    if traveler.is_me {
      <button class="ghost small" on.click={await leave()}>"Leave the trip"</button>
    } else if trip.may_organize {
      <button class="ghost small" aria-label="Remove {traveler.name}" on.click={await remove()}>
        "Remove"
      </button>
    }
  </li>
}

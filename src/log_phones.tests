// The phone numbers in a trip's log. Everyone's differs here, so that a test notices the wrong one.
import calls { ExportCall }
import tasks
import test_tabs { BrowserTab, becomes_true, browser_only }
import server/scenarios { TestClient, kill, start, wait }
import ../share/car { Details, Phone }
import ./board
import ./cars
import ./fixtures { seats, waiting_at, waiting_past }
import ./main { play }
import ./scenes { Driver, driver_of, planned_trip, traveler }
import ./screens { newest }
import ./travelers

with scenarios, test_tabs

// Olive is an organizer. Pat has joined the trip, and has no car.
data Club { trip: Text, sam: Driver, eve: Driver, raj: Driver, olive: Driver, pat: TestClient }

// Every car has three free seats.
fn eve_and_raj_at_keele() -> Club {
  (admin, trip) = planned_trip()
  sam = driver_of(admin, trip, "Sam", seats(3), phone: "07700 900111")
  eve = driver_of(admin, trip, "Eve", seats(3), phone: "07700 900222")
  raj = driver_of(admin, trip, "Raj", seats(3), phone: "")
  olive = driver_of(admin, trip, "Olive", seats(3), phone: "07700 900999", role: :organizer)
  eve.check_in(1)
  raj.check_in(1)
  Club { trip, sam, eve, raj, olive, pat: traveler(admin, trip, "Pat").0 }
}

fn Club.start_rescue(self) {
  @sam.break_down(waiting_past(1, 20, 5))
  @eve.accept(2)
  @raj.accept(1)
}

fn sam_has_two_promises() -> Club {
  club = eve_and_raj_at_keele()
  club.start_rescue()
  club
}

const rescue_lines: List<Text> = [
  "Raj will pick up 1 of Sam's group.",
  "Eve will pick up 2 of Sam's group. Ring 07700 900222.",
  "Sam broke down 20 minutes past Keele, with 5 waiting. Ring 07700 900111.",
]

fn Club.open_log(self) -> BrowserTab { @pat.open_tab("/trips/{@trip}") }

fn renumbering(driver: Driver, phone: Phone) -> ExportCall<Details> {
  driver.describing(Details { ..driver.car().details, phone })
}

test "a breakdown and a promise end with their driver's number, on a passenger's open board" {
  play(() => {
    club = eve_and_raj_at_keele()
    tab = club.open_log()
    club.start_rescue()
    expect becomes_true(5s, () => newest(tab, 3) == rescue_lines)
  })
}

test "a rescuer's lines keep her number after her car has gone, and after a restart" {
  play(() => {
    club = sam_has_two_promises()
    club.sam.client.send(club.eve.confirming(2))
    aboard = "Eve has 2 of Sam's group aboard. Ring 07700 900222. Entered by Sam."
    expect newest(club.open_log(), 1) == [aboard]

    club.eve.client.send(
      each(Server.cars.remove(club.trip, club.eve.seen()), Server.travelers.leave(club.trip))
    )
    lines: List<Text> = ["Eve left the convoy.", aboard]
    expect newest(club.open_log(), 5) == lines + rescue_lines
    kill()
    start([])
    expect newest(club.open_log(), 5) == lines + rescue_lines
  })
}

test "a new number adds no line, and is only in later ones" {
  play(() => {
    club = sam_has_two_promises()
    _ = club.eve.client.send(renumbering(club.eve, "+44 7700 900333"))
    expect newest(club.open_log(), 3) == rescue_lines

    club.eve.accept(1)
    lines = newest(club.open_log(), 4)
    expect lines[0] == "Eve will pick up 1 of Sam's group. Ring +44 7700 900333."
    expect lines[1..] == rescue_lines
  })
}

test "two drivers who accept together each get their own number" {
  play(() => {
    Club { trip, sam, eve, olive, pat, .. } = eve_and_raj_at_keele()
    sam.break_down(waiting_at(3, 4))
    (senders, accepting) = ([eve.client, olive.client], sam.accepting(2))
    simulate(only: [], () => {
      _ = tasks.map_index(2, i => senders[i].post_call(accepting))
      expect pat.send(Server.board.latest(trip))[..2].map(event => event.text).sorted() == [
        "Eve will pick up 2 of Sam's group. Ring 07700 900222.",
        "Olive will pick up 2 of Sam's group. Ring 07700 900999.",
      ]
    })
  })
}

test "a number loses the spaces at its ends, and one that's all spaces is blank" {
  play(() => {
    club = sam_has_two_promises()
    (typed, ending) = each(
      (" 07700 900444 ", " Ring 07700 900444."),
      ("+44 (0)7700-900.444", " Ring +44 (0)7700-900.444."),
      ("  ", ""),
    )
    _ = club.raj.client.send(renumbering(club.raj, typed))
    club.raj.confirm(1)

    // This reads the reply, since a page would hide a doubled space.
    lines = club.pat.send(Server.board.latest(club.trip)).map(event => event.text)
    expect lines[0] == "Raj has 1 of Sam's group aboard.{ending}" and lines[1..4] == rescue_lines
  })
}

test "a line that an organizer enters has the driver's number or none, and never her own" {
  play(() => {
    club = eve_and_raj_at_keele()
    club.olive.client.send(club.sam.breaking_down(waiting_at(3, 3)))
    for rescuer in [copy club.eve, copy club.raj] {
      rescuer.accept(1)
      club.olive.client.send(rescuer.confirming(1))
    }

    expect newest(club.open_log(), 5) == [
      "Raj has 1 of Sam's group aboard. Entered by Olive.",
      "Raj will pick up 1 of Sam's group.",
      "Eve has 1 of Sam's group aboard. Ring 07700 900222. Entered by Olive.",
      "Eve will pick up 1 of Sam's group. Ring 07700 900222.",
      "Sam broke down at Tebay, with 3 waiting. Ring 07700 900111. Entered by Olive.",
    ]
    expect not club.pat.post_call(Server.board.latest(club.trip)).contains("900999")
  })
}

test "other kinds of line have no number" {
  play(() => {
    club = eve_and_raj_at_keele()
    Club { sam, eve, olive, .. } = club
    olive.client.send(sam.breaking_down(waiting_at(3, 3)))
    sam.report_again(waiting_at(3, 2))
    eve.accept(2)
    eve.client.send(eve.calling_off())
    sam.resume(seats(2))
    expect newest(club.open_log(), 6) == [
      "Sam is moving again.",
      "Eve is no longer picking up Sam's group.",
      "Eve will pick up 2 of Sam's group. Ring 07700 900222.",
      "Sam now has 2 waiting at Tebay.",
      "Sam broke down at Tebay, with 3 waiting. Ring 07700 900111. Entered by Olive.",
      "Raj checked in at Keele.",
    ]
  })
}

test "once the trip is over, the log keeps its lines and gives nobody their numbers" {
  play(() => {
    club = sam_has_two_promises()
    club.sam.client.send(club.eve.confirming(2))
    viewer = each(club.pat, club.eve.client, club.olive.client)
    wait(15h + 59m)  // It's 00:59.
    tab = viewer.open_tab("/trips/{club.trip}")
    expect newest(tab, 4)[1..] == rescue_lines

    // Nothing is saved meanwhile, so only the clock can take them off the screen.
    wait(2m)
    expect newest(tab, 4) == [
      "Eve has 2 of Sam's group aboard. Entered by Sam.",
      "Raj will pick up 1 of Sam's group.",
      "Eve will pick up 2 of Sam's group.",
      "Sam broke down 20 minutes past Keele, with 5 waiting.",
    ]
    expect not viewer.post_call(Server.board.latest(club.trip)).contains("07700")
  })
}

test "the source of a past trip's board has none of the log's numbers" {
  browser_only()
  play(() => {
    club = sam_has_two_promises()
    expect club.pat.get("/trips/{club.trip}").contains("Ring 07700 900222.")
    wait(16h)
    page = club.pat.get("/trips/{club.trip}")
    expect page.contains("Eve will pick up 2") and not page.contains("07700")
  })
}

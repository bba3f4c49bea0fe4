// The phone numbers in a trip's log. Everyone's differs here, so that a test notices the wrong one.
import calls { ExportCall }
import tasks
import test_tabs { BrowserTab, becomes_true, browser_only }
import server/scenarios { TestClient, kill, start, wait }
import ../share/car { Details, Phone }
import ./board
import ./cars
import ./fixtures { seats, waiting_at, waiting_past }
import ./main { play }
import ./scenes { Driver, driver_of, planned_trip, traveler }
import ./screens { newest }
import ./travelers

with scenarios, test_tabs

// Olive is an organizer. Pat has joined the trip, and has no car.
data Morning { trip: Text, sam: Driver, eve: Driver, raj: Driver, olive: Driver, pat: TestClient }

// Eve and Raj have checked in at Keele, with three free seats each.
fn morning() -> Morning {
  (admin, trip) = planned_trip()
  sam = driver_of(admin, trip, "Sam", seats(3), phone: "07700 900111")
  eve = driver_of(admin, trip, "Eve", seats(3), phone: "07700 900222")
  raj = driver_of(admin, trip, "Raj", seats(3), phone: "")
  olive = driver_of(admin, trip, "Olive", seats(3), phone: "07700 900999", role: :organizer)
  eve.check_in(1)
  raj.check_in(1)
  Morning { trip, sam, eve, raj, olive, pat: traveler(admin, trip, "Pat").0 }
}

fn Morning.start_rescue(self) {
  @sam.break_down(waiting_past(1, 20, 5))
  @eve.accept(2)
  @raj.accept(1)
}

fn rescue_under_way() -> Morning {
  day = morning()
  day.start_rescue()
  day
}

const rescue_lines: List<Text> = [
  "Raj will pick up 1 of Sam's group.",
  "Eve will pick up 2 of Sam's group. Ring 07700 900222.",
  "Sam broke down 20 minutes past Keele, with 5 waiting. Ring 07700 900111.",
]

fn Morning.open_log(self) -> BrowserTab { @pat.open_tab("/trips/{@trip}") }

fn renumbering(driver: Driver, phone: Phone) -> ExportCall<Details> {
  driver.describing(Details { ..driver.car().details, phone })
}

test "a breakdown and a promise end with their driver's number, on a passenger's open board" {
  play(() => {
    day = morning()
    tab = day.open_log()
    day.start_rescue()
    expect becomes_true(5s, () => newest(tab, 3) == rescue_lines)
  })
}

test "a rescuer's lines keep her number after her car has gone, and after a restart" {
  play(() => {
    day = rescue_under_way()
    day.sam.client.send(day.eve.confirming(2))
    aboard = "Eve has 2 of Sam's group aboard. Ring 07700 900222. Entered by Sam."
    expect newest(day.open_log(), 1) == [aboard]

    day.eve.client.send(
      each(Server.cars.remove(day.trip, day.eve.seen()), Server.travelers.leave(day.trip))
    )
    lines: List<Text> = ["Eve left the convoy.", aboard]
    expect newest(day.open_log(), 5) == lines + rescue_lines
    kill()
    start([])
    expect newest(day.open_log(), 5) == lines + rescue_lines
  })
}

test "a new number adds no line, and is only in later ones" {
  play(() => {
    day = rescue_under_way()
    _ = day.eve.client.send(renumbering(day.eve, "+44 7700 900333"))
    expect newest(day.open_log(), 3) == rescue_lines

    day.eve.accept(1)
    lines = newest(day.open_log(), 4)
    expect lines[0] == "Eve will pick up 1 of Sam's group. Ring +44 7700 900333."
    expect lines[1..] == rescue_lines
  })
}

test "two drivers who accept together each get their own number" {
  play(() => {
    Morning { trip, sam, eve, olive, pat, .. } = morning()
    sam.break_down(waiting_at(3, 4))
    (senders, accepting) = ([eve.client, olive.client], sam.accepting(2))
    simulate(only: [], () => {
      _ = tasks.map_index(2, i => senders[i].post_call(accepting))
      expect pat.send(Server.board.latest(trip))[..2].map(event => event.text).sorted() == [
        "Eve will pick up 2 of Sam's group. Ring 07700 900222.",
        "Olive will pick up 2 of Sam's group. Ring 07700 900999.",
      ]
    })
  })
}

test "a number loses the spaces at its ends, and one that's all spaces is blank" {
  play(() => {
    day = rescue_under_way()
    (typed, ending) = each(
      (" 07700 900444 ", " Ring 07700 900444."),
      ("+44 (0)7700-900.444", " Ring +44 (0)7700-900.444."),
      ("  ", ""),
    )
    _ = day.raj.client.send(renumbering(day.raj, typed))
    day.raj.confirm(1)

    // This reads the reply, since a page would hide a doubled space.
    lines = day.pat.send(Server.board.latest(day.trip)).map(event => event.text)
    expect lines[0] == "Raj has 1 of Sam's group aboard.{ending}" and lines[1..4] == rescue_lines
  })
}

test "a line that an organizer enters has the driver's number or none, and never her own" {
  play(() => {
    day = morning()
    day.olive.client.send(day.sam.breaking_down(waiting_at(3, 3)))
    for rescuer in [copy day.eve, copy day.raj] {
      rescuer.accept(1)
      day.olive.client.send(rescuer.confirming(1))
    }

    expect newest(day.open_log(), 5) == [
      "Raj has 1 of Sam's group aboard. Entered by Olive.",
      "Raj will pick up 1 of Sam's group.",
      "Eve has 1 of Sam's group aboard. Ring 07700 900222. Entered by Olive.",
      "Eve will pick up 1 of Sam's group. Ring 07700 900222.",
      "Sam broke down at Tebay, with 3 waiting. Ring 07700 900111. Entered by Olive.",
    ]
    expect not day.pat.post_call(Server.board.latest(day.trip)).contains("900999")
  })
}

test "other kinds of line have no number" {
  play(() => {
    day = morning()
    Morning { sam, eve, olive, .. } = day
    olive.client.send(sam.breaking_down(waiting_at(3, 3)))
    sam.report_again(waiting_at(3, 2))
    eve.accept(2)
    eve.client.send(eve.calling_off())
    sam.resume(seats(2))
    expect newest(day.open_log(), 6) == [
      "Sam is moving again.",
      "Eve is no longer picking up Sam's group.",
      "Eve will pick up 2 of Sam's group. Ring 07700 900222.",
      "Sam now has 2 waiting at Tebay.",
      "Sam broke down at Tebay, with 3 waiting. Ring 07700 900111. Entered by Olive.",
      "Raj checked in at Keele.",
    ]
  })
}

test "once the trip is over, the log keeps its lines and gives nobody their numbers" {
  play(() => {
    day = rescue_under_way()
    day.sam.client.send(day.eve.confirming(2))
    viewer = each(day.pat, day.eve.client, day.olive.client)
    wait(15h + 59m)  // It's 00:59.
    tab = viewer.open_tab("/trips/{day.trip}")
    expect newest(tab, 4)[1..] == rescue_lines

    // Nothing is saved meanwhile, so only the clock can take them off the screen.
    wait(2m)
    expect newest(tab, 4) == [
      "Eve has 2 of Sam's group aboard. Entered by Sam.",
      "Raj will pick up 1 of Sam's group.",
      "Eve will pick up 2 of Sam's group.",
      "Sam broke down 20 minutes past Keele, with 5 waiting.",
    ]
    expect not viewer.post_call(Server.board.latest(day.trip)).contains("07700")
  })
}

test "the source of a past trip's board has none of the log's numbers" {
  browser_only()
  play(() => {
    day = rescue_under_way()
    expect day.pat.get("/trips/{day.trip}").contains("Ring 07700 900222.")
    wait(16h)
    page = day.pat.get("/trips/{day.trip}")
    expect page.contains("Eve will pick up 2") and not page.contains("07700")
  })
}

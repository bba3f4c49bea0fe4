// Changing a breakdown while others act on it too, or from a screen that's behind.
import test_tabs { BrowserTab, css }
import server/scenarios { TestClient, wait }
import ../share/breakdown { Report }
import ./board { figure }
import ./cars { Driver, driver_of }
import ./fixtures { seats, waiting_at }
import ./main { play }
import ./people { invited }
import ./pickups
import ./travelers { planned_trip }

with scenarios, test_tabs

const number_field = "How many are waiting for a ride?"

// Olive is an organizer.
data Roadside { admin: TestClient, trip: Text, olive: TestClient, ann: Driver, eve: Driver }

// Ann has broken down, and Eve has checked in at Keele with three empty seats.
fn ann_reports(report: Report) -> Roadside {
  (admin, trip) = planned_trip()
  ann = driver_of(admin, trip, "Ann", seats(0, passengers: 3))
  eve = driver_of(admin, trip, "Eve", seats(3))
  eve.check_in(1)
  ann.break_down(report)
  Roadside { admin, trip, olive: invited("Olive", :organizer).0, ann, eve }
}

fn open_form(client: TestClient, trip: Str) -> BrowserTab {
  tab = client.open_tab("/trips/{trip}")
  tab.click("Update place or number")
  tab
}

fn save_number(tab: BrowserTab, waiting: Int) {
  tab.type(number_field, "{waiting}")
  tab.click("Save")
}

fn headline(tab: BrowserTab) -> Text {
  wait(3s)
  tab.texts(css(".banner h2")).join(", ")
}

// ## A lower number

test "fans who leave in a promised car are only taken off once" {
  play(() => {
    Roadside { trip, ann, eve, .. } = ann_reports(waiting_at(1, 4))
    eve.accept(2)
    tab = open_form(ann.client, trip)
    save_number(tab, 2)
    eve.client.send(Server.pickups.confirm(trip, eve.first_promise(), 2))
    expect headline(tab) == "2 still need a ride" and figure(tab, "Rescued") == "2"
  })
}

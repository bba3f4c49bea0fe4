import test_tabs { BrowserTab, css }
import server/scenarios { anonymous, wait }
import ./account { joined, signed_in }
import ./fixtures { sample_plan, today_at }
import ./main { play }

with scenarios

test "only an organizer plans a trip, and not for a kickoff that has passed" {
  play(() => {
    creating = Server.trips.create(sample_plan())
    expect anonymous().send(creating) fails e and e.kind is :signed_out
    expect joined("sam").send(creating) fails e and e.kind is :forbidden

    late = Plan { ..sample_plan(), departure: today_at("06:00"), kickoff: today_at("08:59") }
    expect signed_in("admin").send(Server.trips.create(late)) fails e
      and e.message == "That kickoff has already passed."
  })
}

test "trips are listed by kickoff, and move to the past 12 hours after it" with test_tabs {
  play(() => {
    admin = signed_in("admin")
    tab = admin.open_tab("/")
    expect tab.has_text(css(".empty"), "No trips are planned")

    later = Plan { ..sample_plan(), opponent: "Barrow", kickoff: today_at("19:45") }
    for plan in [later, sample_plan()] { _ = admin.send(Server.trips.create(plan)) }
    tab.reload()
    expect tab.texts(css(".coming h3")) == ["Carlisle United", "Barrow"]
    expect tab.texts(css(".coming .route"))[0] == "Club car park to Brunton Park"

    wait(16h + 1m)
    tab.reload()
    expect tab.texts(css(".coming h3")) == ["Barrow"]
    expect tab.texts(css(".past h3")) == ["Carlisle United"]
  })
}

// Fills in the form for a new trip, with two of its stops the wrong way round.
fn fill_in_plan(tab: BrowserTab) {
  tab.click("Plan a trip")
  tab.type("Opponent", "Barrow")
  tab.type("Convoy sets off", "2027-03-06T09:00")
  tab.type("Kickoff", "2027-03-06T15:00")
  tab.type("Meeting point", "The Crown")
  tab.type("The ground", "Holker Street")
  tab.type("Minutes to The ground", "50")
  tab.type("Stop 1", "Forton")
  tab.click("Add a stop")
  tab.type("Stop 2", "Keele")
  tab.type("Minutes to Stop 2", "25")
}

test "an organizer lists the stops, and puts them in order" with test_tabs {
  play(() => {
    admin = signed_in("admin")
    tab = admin.open_tab("/")
    fill_in_plan(tab)
    expect tab.texts(css("output")) == ["1h 45m of driving"]
    tab.press_in("Move Stop 2", "space")
    tab.press("up")
    tab.press("space")
    tab.click("Create the board")

    saved = copy admin.send(Server.trips.list())[0].plan
    expect saved.places() == ["The Crown", "Keele", "Forton", "Holker Street"]
    expect saved.stops.map(stop => Int(stop.minutes)) == [25, 30, 50]
  })
}

test "a convoy that would set off after kickoff is explained, and the typing stays" with test_tabs {
  play(() => {
    tab = signed_in("admin").open_tab("/")
    fill_in_plan(tab)
    tab.type("Convoy sets off", "2027-03-06T16:00")
    tab.click("Create the board")
    expect tab.has_text(css("form"), "The convoy has to set off before kickoff.")
    expect tab.value("Stop 2") == "Keele"
  })
}

import test_tabs { css }
import server/scenarios { anonymous, wait }
import ./account { joined, signed_in }
import ./fixtures { sample_plan, today_at }
import ./main { play }

with scenarios

test "only an organizer plans a trip, and not for a kickoff that has passed" {
  play(() => {
    creating = Server.trips.create(sample_plan())
    expect anonymous().send(creating) fails e and e.kind is :signed_out
    expect joined("sam").send(creating) fails e and e.kind is :forbidden

    late = Plan { ..sample_plan(), departure: today_at("06:00"), kickoff: today_at("08:59") }
    expect signed_in("admin").send(Server.trips.create(late)) fails e
      and e.message == "That kickoff has already passed."
  })
}

test "trips are listed by kickoff, and move to the past 12 hours after it" with test_tabs {
  play(() => {
    admin = signed_in("admin")
    tab = admin.open_tab("/")
    expect tab.has_text(css(".empty"), "No trips are planned")

    later = Plan { ..sample_plan(), opponent: "Barrow", kickoff: today_at("19:45") }
    for plan in [later, sample_plan()] { _ = admin.send(Server.trips.create(plan)) }
    tab.reload()
    expect tab.texts(css(".coming h3")) == ["Carlisle United", "Barrow"]
    expect tab.texts(css(".coming .route"))[0] == "Club car park to Brunton Park"

    wait(16h + 1m)
    tab.reload()
    expect tab.texts(css(".coming h3")) == ["Barrow"]
    expect tab.texts(css(".past h3")) == ["Carlisle United"]
  })
}

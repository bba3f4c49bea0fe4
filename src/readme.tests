// The example in README.md, step by step. If one of them changes, change the other.
import test_tabs { css, open_tab }
import server/scenarios { wait }
import ./account { join_by_form, signed_in }
import ./main { play }
import ./screens { card, figure, headlines, newest, number_field, place_field }

with scenarios, test_tabs

test "the README's first rescue goes as it says" {
  set_time_limit(2m)
  play(() => {
    admin = signed_in("admin").open_tab("/")
    admin.click("Plan a trip")
    admin.type("Opponent", "Carlisle United")
    admin.type("Convoy sets off", "2027-03-02T09:30")
    admin.type("Kickoff", "2027-03-02T13:00")
    admin.type("Meeting point", "Club car park")
    admin.type("Stop 1", "Keele")
    admin.type("The ground", "Brunton Park")
    admin.click("Create the board")

    link = admin.value("Link to join")
    eve = open_tab("/join/{link.cut_last('/').1 else ""}", browser: "private window")
    join_by_form(eve, "Eve")
    eve.click("Join this trip")
    eve.click("I'm driving")
    eve.type("Car", "Blue Golf")
    eve.click("Add my car")
    eve.click("Check in")

    admin.click("Board")
    admin.click("I'm driving")
    admin.type("Car", "Red Fiesta")
    admin.click("Passengers: more")
    admin.click("Add my car")
    admin.click("Report a breakdown")
    admin.type(place_field, "at Keele")
    expect admin.value(number_field) == "2"
    admin.click("Find us seats")
    expect headlines(admin) == ["2 still need a ride"]
      and card(admin, "Admin") == ["Eve: Asked for 2"]

    wait(3s)
    eve.click("Pick up 2")
    expect headlines(eve) == ["2 waiting for pickup"] and figure(eve, "Rescued") == "0"
    eve.click("They're aboard with Eve")
    eve.click("Confirm 2 aboard")

    wait(3s)
    for tab in [admin, eve] {
      expect headlines(tab) == ["Nobody is waiting"]
      expect tab.texts(css(".rescues strong")) == ["2 with Eve"]
      expect ["Need a ride", "Pickup coming", "Rescued", "Free seats"].map(it => figure(tab, it))
        == ["0", "0", "2", "1"]
      expect newest(tab, 1) == ["Eve has 2 of Admin's group aboard."]
    }
  })
}

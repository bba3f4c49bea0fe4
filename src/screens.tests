// The helpers that read a page, and fill in its forms.
import test_tabs { BrowserTab, css }
import server/scenarios { TestClient }
import ./fixtures { sample_plan }

// ## The board

// The figure that has this label, at the top of the board.
pub fn figure(tab: BrowserTab, label: Str) -> Text {
  at = tab.texts(css(".figures dt")).find(label) else panic("there's no such figure")
  copy tab.texts(css(".figures dd"))[at]
}

// The stop that the check-in form has chosen.
pub fn next_stop(tab: BrowserTab) -> Text {
  sample_plan().name_at(tab.value("Which stop are you at?").to_int() else panic("none is chosen"))
}

// The newest lines of the log, newest first.
pub fn newest(tab: BrowserTab, count: Size) -> List<Text> {
  copy tab.texts(css(".events p"))[..count]
}

// ## A group's card

// The heading of each card, as in "2 still need a ride".
pub fn headlines(tab: BrowserTab) -> List<Text> { tab.texts(css(".banner h2")) }

// What one card has at a selector. `name` is the stranded driver's.
fn on_card(tab: BrowserTab, name: Str, selector: Str) -> List<Text> {
  tab.texts(css("[aria-label=\"{name}'s group\"] {selector}"))
}

// What a card says of each car, as in "cy: Asked for 4", and then any advice about a taxi.
pub fn card(tab: BrowserTab, name: Str) -> List<Text> {
  cars = on_card(tab, name, ".proposals strong")
  badges = on_card(tab, name, ".proposals .badge:last-child")
  List.filled_by(cars.size, i => "{cars[i].cut(' ').0}: {badges[i]}")
    + on_card(tab, name, ".alert.warning")
}

// Why each backup on a card is one, and then what the card asks of the viewer.
pub fn reasons(tab: BrowserTab, name: Str) -> List<Text> {
  on_card(tab, name, ".reason") + on_card(tab, name, ".offer p")
}

// The times in one part of a card, as in "10:43 AM, 12:48 PM".
pub fn times(tab: BrowserTab, name: Str, part: Str = ".proposals") -> List<Text> {
  on_card(tab, name, "{part} .times")
    .map(text => text.replace("With the group ~", "").replace("at the ground ~", ""))
}

pub fn taxi_for(fans: Int) -> Text {
  "No seat is being offered for {fans} of them. Think about a taxi, or ring round."
}

pub fn missing_kickoff(fans: Int) -> Text {
  "By these times, {fans} of them would miss kickoff. Think about a taxi."
}

// ## The forms about a breakdown

pub const place_field = "Where are you waiting?"
pub const minutes_field = "How many minutes' drive past the stop? (optional)"
pub const number_field = "How many are waiting for a ride?"
pub const directions_field = "How will drivers find you?"

pub fn open_update_form(client: TestClient, trip: Str) -> BrowserTab {
  tab = client.open_tab("/trips/{trip}")
  tab.click("Update place or number")
  tab
}

pub fn save_number(tab: BrowserTab, waiting: Int) {
  tab.type(number_field, "{waiting}")
  tab.click("Save")
}

// What the form asks about promised cars, or "" if it isn't asking.
pub fn question(tab: BrowserTab) -> Text { tab.texts(css("dialog .question")).join(" ") }

// The two places that the form shows when they clash.
pub fn clashing_places(tab: BrowserTab) -> List<Text> { tab.texts(css("dialog .places li")) }

import calls { Seen }
import test_tabs { css, open_tab }
import server/scenarios { wait }
import ../share/car { Details }
import ./account { join_by_form, joined }
import ./board
import ./breakdowns
import ./cars
import ./fixtures { sample_plan, seats, waiting_at }
import ./main { play }
import ./scenes { driver_of, link_code, planned_trip, traveler }
import ./trips

with scenarios

test "a newcomer follows the link, makes an account, joins and leaves" with test_tabs {
  play(() => {
    (admin, trip) = planned_trip()
    office = admin.open_tab("/trips/{trip}/travelers")
    office.click("Copy link")
    path = "/join/{link_code(admin, trip)}"
    expect office.copied() is some(link) and link.starts_with("http") and link.ends_with(path)

    phone = open_tab(path, browser: "phone")
    join_by_form(phone, "sam")
    expect phone.is_visible("Club car park → Keele → Charnock Richard → Tebay → Brunton Park")
    phone.click("Join this trip")
    phone.click("Travelers")
    expect phone.texts(css(".name")) == ["sam"] and not phone.is_visible("Copy link")

    phone.click("Leave the trip")
    phone.click("Leave")
    expect phone.has_text(css(".empty"), "You aren't on a trip")
  })
}

test "only an organizer sees the link, replaces it or removes someone" {
  play(() => {
    (admin, trip) = planned_trip()
    ((sam, _), (_, dana_id)) = (traveler(admin, trip, "sam"), traveler(admin, trip, "dana"))
    expect sam.send(Server.travelers.roster(trip)).link_code is none
    expect sam.send(Server.travelers.replace_link(trip)) fails e and e.kind is :forbidden
    expect sam.send(Server.travelers.remove(trip, dana_id)) fails e and e.kind is :forbidden
  })
}

test "someone who is removed can't see the trip, or use its old link" with test_tabs {
  play(() => {
    (admin, trip) = planned_trip()
    ((mal, _), _) = (traveler(admin, trip, "mal"), traveler(admin, trip, "dana"))
    old_code = link_code(admin, trip)
    office = admin.open_tab("/trips/{trip}/travelers")
    office.click("Remove mal")
    office.click(css("dialog .danger"))
    expect office.texts(css(".name")) == ["dana"] and office.is_visible("1 traveler")
    expect mal.send(Server.trips.get(trip)) fails e and e.kind is :not_found
    expect mal.send(Server.travelers.join(old_code)) fails e
      and e.message.contains("no longer works")
  })
}

test "someone who leaves just before they're removed can't use the old link either" {
  play(() => {
    (admin, trip) = planned_trip()
    ((mal, mal_id), old_code) = (traveler(admin, trip, "mal"), link_code(admin, trip))
    mal.send(Server.travelers.leave(trip))
    admin.send(Server.travelers.remove(trip, mal_id))
    expect mal.send(Server.travelers.join(old_code)) fails e and e.kind is :not_found
  })
}

type Move = join | leave | add_car | break_down
type Moves = List<Move> where it.size <= 5

test "whatever someone did first, a removal that succeeds keeps them out" (moves: Moves) {
  set_time_limit(2m)
  play(() => {
    (admin, trip) = planned_trip()
    ((mal, mal_id), code) = (traveler(admin, trip, "mal"), link_code(admin, trip))
    route = Seen.of(sample_plan().stop_ids())
    for move in moves {
      _ = match move {
        :join => mal.post_call(Server.travelers.join(code))
        :leave => mal.post_call(Server.travelers.leave(trip))
        :add_car => mal.post_call(Server.cars.add(trip, Details { description: "A van" }, seats(1)))
        :break_down =>
          mal.post_call(Server.breakdowns.report(trip, mal_id, route, waiting_at(1, 2)))
      }
    }

    admin.send(Server.travelers.remove(trip, mal_id)) catch refusal {
      expect refusal.message.contains("still stranded")
      return
    }

    expect mal.send(Server.travelers.join(code)) fails e and e.kind is :not_found
    expect mal.send(Server.board.get(trip)) fails e and e.kind is :not_found
    expect admin.send(Server.board.get(trip)).cars.is_empty()
  })
}

test "a replaced link lets nobody in, and keeps those who have joined" {
  play(() => {
    (admin, trip) = planned_trip()
    ((sam, _), old_code) = (traveler(admin, trip, "sam"), link_code(admin, trip))
    admin.send(Server.travelers.replace_link(trip))
    expect joined("mal").send(Server.travelers.join(old_code)) fails e and e.kind is :not_found
    expect sam.send(Server.trips.list()).size == 1
  })
}

test "nobody joins a trip that's over" {
  play(() => {
    (admin, trip) = planned_trip()
    code = link_code(admin, trip)
    wait(16h)
    expect joined("sam").send(Server.travelers.join(code)) fails e and e.message.contains("is over")
  })
}

test "leaving or removing someone says whether their car goes, before and after the trip is over"
    with test_tabs {
  play(() => {
    (admin, trip) = planned_trip()
    sam = driver_of(admin, trip, "sam", seats(3))
    wait(each(1h, 16h))
    (client, opening) = each((copy sam.client, "Leave the trip"), (copy admin, "Remove sam"))
    tab = client.open_tab("/trips/{trip}/travelers")
    tab.click(opening)
    is_said_to_go = tab.has_text(css("dialog"), "car comes off the board")
    expect not tab.has_text(css("dialog"), "phone number")
    tab.click(css("dialog .danger"))
    expect admin.send(Server.board.get(trip)).cars.is_empty() == is_said_to_go
  })
}

# Notes

## Open questions
- **Does a later group count as "another group", in the reason why a car is a backup?** It does. If
  nearer cars are enough for the first group, and the second asks for all of a car's seats, the first
  group's card says that another group has asked for them. The alternative is to count only earlier groups.

## Rules that must always hold
### Rescues
1. A car that has checked in beyond a breakdown is never proposed for it, and can't accept it. The
   same goes for one whose latest pickup or repair was beyond it, even just on the road after its stop.
2. Cars are proposed nearest first, and a quiet car is never asked for seats.
3. A car never promises more seats than it has empty, across all the groups that it's fetching. Nor
   is it ever asked for more than it has free, across all groups.
4. A group is never promised more seats than it has fans waiting, even if two drivers accept together.
5. Fans count as rescued only once they're confirmed aboard. A promise rescues nobody, and
   confirming one pickup never ends another.
6. Nobody is left waiting for a car that has passed them, broken down or left the convoy.
7. A stop that a car has reached keeps its place on the route.

### Who may see and do what
8. Only organizers, and people who joined a trip by its link, see its board. The link shows its plan.
9. Only organizers plan, change and delete trips, see their links, and remove people from them.
10. Only its driver or an organizer checks a car in, reports its breakdown or takes it off the board.
11. Only a car's own driver promises its seats.
12. Only the two drivers concerned, or an organizer, confirm a pickup, call it off, or list that car
    as unable to help that group.
13. Only an admin makes someone an organizer. An admin is an organizer too.
14. Once a trip is over, no page or reply gives its drivers' phone numbers to anyone, even an organizer.

## Other rules
- A trip has a meeting point and then 1 to 20 stops, the last of which is the ground.
- A trip can't be given a kickoff that has passed, and it has to set off before kickoff.
- A trip is over 12 hours after kickoff. Its board can then be read, but not changed, so it keeps the
  car of someone who leaves it afterward.
- If an edit of a car has a phone number, and its reply is lost, the page says that it was saved and
  asks for a reload. That reply isn't kept, since it could be asked for again after the trip.
- Someone drives one car on a trip. "Passengers" doesn't count the driver, and "fans waiting" counts
  whoever needs a ride. That number is the stranded driver's to give, whatever they last checked in with.
- A check-in only goes forward, and may skip stops. It may be taken back for ten minutes, and the car
  then counts as never having been there.
- A car that's taken off the board loses its check-ins. If it had any, or had broken down, and is
  added again, it isn't proposed and can't accept until it checks in. That may be further back than it
  had got to, which is how an older slip is mended, and it's then proposed from there.
- A car can't check in past a group that it promised to fetch, or with fewer empty seats than it
  promised, until that pickup is confirmed or called off.
- One confirmation that fans are aboard is enough, from either of the two drivers or an organizer.
- Nobody can confirm a pickup while its car has a promise to a group further back, and the refusal
  names that group's driver. A stop is further back than the road after it. Groups at the same stop,
  or on the same stretch of road, may be confirmed in either order.
- Confirming a pickup turns empty seats into passengers. If fewer got in than were promised seats,
  the rest need a ride again.
- A confirmed pickup or a repair counts as a check-in at the spot's stop, or the one before it.
  Neither can be taken back. After a mistaken confirmation, raise the number who are waiting.
- A group can't be put behind its own car's last check-in, or at the ground.
- Each free seat is asked for by one group only. Groups are served in the board's order, the first
  reported first, and keep their turn if they move or give a new number. Each asks the nearest cars
  for the seats that earlier groups haven't. A car with none left keeps its place, as a backup.
- A quiet car keeps its place in a group's list, as a backup, until it's heard from. Its promises
  stand. One that hasn't set off, or whose driver is disabled, goes quiet like any other.
- A group's card and the driver's request both say why a car is a backup: it's quiet, or else other
  groups have asked for all of its seats, or else nearer cars are enough.
- The advice about a taxi counts the fans who need a ride, and for whom no seat is asked.
- Being asked doesn't limit what a driver may accept. The asking is then worked out afresh.
- A car that checked in at a group's own stop, or at the one just before them, hasn't passed them. It's
  proposed with the time of its check-in, and its driver can answer "Can't help".
- A car that hasn't set off is proposed last. Of two cars from the same stop, one that had a pickup
  or a repair on the road after it is first. Otherwise the earlier is, unless the group is at that very stop.
- A car that can't help, or whose pickup was called off, isn't proposed to that group again unless
  the group moves. Its driver can still accept.
- A car has gone quiet when nothing has been heard from it for the driving time to its next stop, and
  20 minutes more. Time doesn't count until the convoy has set off, even for a car that left early.
- A car is heard from when it's added, checks in, gives its numbers, accepts a pickup, has one
  confirmed or is repaired. "Can't help" doesn't count.
- Removing someone from a trip replaces its link. An organizer sees every trip without joining it.
- Stops that are in use can be renamed and retimed, and later ones changed freely. A breakdown
  also holds the stop after it in place.
- While fans are stranded, their driver can't leave the trip or be removed, and it can't be deleted.
- "Rescued" counts each pickup, so a fan whose rescuer breaks down too may be counted twice.
- "Free seats" counts every car that's running and hasn't arrived, wherever it is.
- A car's arrival time is a guess from its last check-in, pickup or repair, and isn't shown while it's quiet.
- The board shows the last 100 lines of a trip's log. The log itself has no cap.

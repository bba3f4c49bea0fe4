# Notes

## Open questions
None.

## Rules that must always hold
### Rescues
1. A car that has checked in beyond a breakdown is never proposed for it, and can't accept it. The
   same goes for one whose latest pickup or repair was beyond it, even just on the road after its stop.
2. Cars are proposed nearest first, except that those which have probably passed a group come last.
   Those are never asked for seats for that group, and a quiet car is never asked for any.
3. A car never promises more seats than it has empty, across all the groups that it's fetching. Nor
   is it ever asked for more than it has free, across all groups.
4. A group is never promised more seats than it has fans waiting, even if two drivers accept together.
5. Fans count as rescued only once they're confirmed aboard. A promise rescues nobody, and
   confirming one pickup never ends another.
6. Nobody is left waiting for a car that has passed them, broken down or left the convoy.
7. A stop that a car has reached keeps its place on the route.
8. A guess about time never ends a promise, or changes who may accept or confirm.

### Who may see and do what
9. Only organizers, and people who joined a trip by its link, see its board. The link shows its plan.
10. Only organizers plan, change and delete trips, see their links, and remove people from them.
11. Only its driver or an organizer checks a car in, says that it's still coming, reports its
    breakdown or takes it off the board.
12. Only a car's own driver promises its seats.
13. Only the two drivers concerned, or an organizer, confirm a pickup, call it off, or list that car
    as unable to help that group.
14. Only an admin makes someone an organizer. An admin is an organizer too.
15. Once a trip is over, no page or reply gives its drivers' phone numbers to anyone, even an organizer.
    That goes for the numbers in its log too.

### The log
16. A number in the log is that of the driver whom its line is about, and never that of someone who
    entered it for them.
17. Editing a car, or taking it off the board, doesn't change an earlier line.

### Changing a breakdown
18. While seats are promised, a group's number is only lowered by a confirmation, or by someone who has
    said that those fans didn't leave in a promised car.
19. Nothing pressed about one breakdown changes a later one.
20. A group's saved place is always one that somebody chose, whole.

## Other rules
- A trip has a meeting point and then 1 to 20 stops, the last of which is the ground.
- A trip can't be given a kickoff that has passed, and it has to set off before kickoff.
- A trip is over 12 hours after kickoff. Its board can then be read, but not changed, so it keeps the
  car of someone who leaves it afterward.
- If an edit of a car has a phone number, and its reply is lost, the page says that it was saved and
  asks for a reload. That reply isn't kept, since it could be asked for again after the trip.
- Someone drives one car on a trip. "Passengers" doesn't count the driver, and "fans waiting" counts
  whoever needs a ride. That number is the stranded driver's to give, whatever they last checked in with.
- A check-in only goes forward, and may skip stops. It may be taken back for ten minutes, and the car
  then counts as never having been there.
- A car that's taken off the board loses its check-ins. If it had any, or had broken down, and is
  added again, it isn't proposed and can't accept until it checks in. That may be further back than it
  had got to, which is how an older slip is mended, and it's then proposed from there.
- A car can't check in past a group that it promised to fetch, or with fewer empty seats than it
  promised, until that pickup is confirmed or called off.
- One confirmation that fans are aboard is enough, from either of the two drivers or an organizer.
- Nobody can confirm a pickup while its car has a promise to a group further back, and the refusal
  names that group's driver. A stop is further back than the road after it. Groups at the same stop,
  or on the same stretch of road, may be confirmed in either order.
- Confirming a pickup turns empty seats into passengers. If fewer got in than were promised seats,
  the rest need a ride again.
- While a group has a promise, whoever lowers its number is asked whether any of those fans left in
  a promised car, and the question names each. Yes saves nothing from that form, and says to press
  "They're aboard". No saves it, unless another car has promised since, when they're asked again.
- A number below the promised seats is refused with no question. "The car is moving again" asks none.
- Updating or ending a breakdown from a screen that shows the car's earlier one is refused, saying
  that it's over. If that dialog is open as the screen catches up, it gives way to the same words.
  A dialog about one of the earlier breakdown's pickups just closes.
- A confirmed pickup or a repair counts as a check-in at the spot's stop, or the one before it.
  Neither can be taken back. After a mistaken confirmation, raise the number who are waiting.
- A group can't be put behind its own car's last check-in, or at the ground.
- A group on the road may say how many minutes' drive past the stop it is, from 0 to that leg's
  minutes. Any other number is refused, and so is any at a stop. Blank counts as halfway, rounded
  down. The card and the log show a number that's given. Changing only that number isn't a move.
- If the leg is shortened, the group is the whole leg past the stop at most, and its card and its
  form say so. Choosing another place in the form clears the number.
- A place is its stop or stretch together with its minutes. If two people change it differently, the
  second is shown both, and can't save until they choose one. If one changes the place and the other
  the number or the directions, both are kept.
- A pickup or a repair on the road puts the car at the minutes that the group then counted as. One
  from before there were minutes counts as halfway.
- Each free seat is asked for by one group only. Groups are served in the board's order, the first
  reported first, and keep their turn if they move or give a new number. Each asks the nearest cars
  for the seats that earlier groups haven't. A car with none left keeps its place, as a backup.
- A quiet car keeps its place in a group's list, as a backup, until it's heard from. Its promises
  stand. One that hasn't set off, or whose driver is disabled, goes quiet like any other.
- A group's card and the driver's request both say why a car is a backup: it's quiet, or else it has
  probably passed, or else other groups, earlier or later, have asked for all of its seats, or else
  nearer cars are enough.
- The advice about a taxi counts the fans who need a ride, and for whom no seat is asked.
- Being asked doesn't limit what a driver may accept. The asking is then worked out afresh.
- A car that checked in at a group's own stop, or at the one just before them, isn't beyond them.
  It's proposed with the time of its check-in, and its driver can answer "Can't help".
- A car is due with a group at the time of its latest check-in, pickup or repair, plus the plan's drive
  from there, or minus it if the car was further along their stretch. It waits at the meeting point
  until the convoy sets off. For a group at or beyond its next stop, it reaches that stop no earlier
  than it was last heard from. One that hasn't set off has no due time.
- A car that has had a pickup or a repair on the first stretch of road has left the meeting point, so
  it doesn't wait for the convoy.
- A car is overdue more than 10 minutes after it's due. It has then probably passed the group, if its
  last stop is theirs or the one just before their stretch of road. That makes it only a backup for
  them, even if it's fetching some of them. Other groups may ask for its seats.
- An overdue driver is offered "Still coming" in their request or on their promise, and so is an
  organizer, for a car that's on the card. The car is then due with that group no earlier than that
  moment, until the group moves. Accepting says the same. It doesn't take back a "Can't help", and it
  isn't in the log.
- "Still coming" is refused for a car that has broken down, must check in first or is beyond the
  group, but not for one that's early.
- Each promise, listed car and driver's request shows when the car should reach the group, which is
  when it's due or else now, and then the ground. That's marked if it's after kickoff, even by
  seconds, and so is an overdue promise. A late car is still asked.
- No times are shown for a quiet car or a backup that has probably passed, though the latter's promise
  has them. A past trip shows no times, and marks nothing as overdue.
- A card says how many fans, promised a seat or asked for, would miss kickoff by the times shown, and
  suggests a taxi.
- A car that hasn't set off is proposed after those that have, apart from any that have probably passed.
- Of two cars from the same stop, the one that should reach the group sooner is first. That's when
  it's due, or now if that has passed, even for a quiet car. In a tie, one that had a pickup or a
  repair on the road after the stop is first. Otherwise the earlier is, unless the group is at that
  very stop.
- A car that can't help, or whose pickup was called off, isn't proposed to that group again unless
  the group moves. Its driver can still accept.
- A car has gone quiet when nothing has been heard from it for the driving time to its next stop, and
  20 minutes more. Time doesn't count until the convoy has set off, even for a car that left early.
- A car is heard from when it's added, checks in, gives its numbers, says that it's still coming,
  accepts a pickup, has one confirmed or is repaired. "Can't help" doesn't count.
- Removing someone from a trip replaces its link. An organizer sees every trip without joining it.
- Stops that are in use can be renamed and retimed, and later ones changed freely. A breakdown
  also holds the stop after it in place, and so does a car last placed by a pickup or a repair on the
  road. If an older trip's route was cut short behind such a car, it counts as at the ground, and
  stops may still be added after that.
- While fans are stranded, their driver can't leave the trip or be removed, and it can't be deleted.
- "Rescued" counts each pickup, so a fan whose rescuer breaks down too may be counted twice.
- "Free seats" counts every car that's running and hasn't arrived, wherever it is.
- A car's arrival time is a guess from its last check-in, pickup or repair, and isn't shown while it's quiet.
  From a place on the road, it counts only the rest of that leg. "Still coming" moves it only as any
  other word from the car does, so a group's card may show that car at the ground later than the road does.
- In the last 24 hours before kickoff, the header gives the hours and minutes left, to the nearest minute.
- The board shows the last 100 lines of a trip's log. The log itself has no cap.
- A line about a breakdown ends with the stranded driver's number, as in "Ring 07700 900111.", and one
  about a promise or fans confirmed aboard with the rescuer's. "Entered by" comes after it. Other
  lines have no number, and nor do those from before the log had numbers.
- It's the number that the car had when the line was written, as it was typed but for spaces at its
  ends. If that was blank, the line has none. It stays even if its driver leaves the trip or is removed.

# Notes
These are the rules that SPEC.md and README.md leave out, and those that no change may break.
README.md explains the board's words.

## Rules that must always hold
### Rescues
1. A car that has checked in beyond a breakdown is never proposed for it, and can't accept it. The
   same goes for one whose latest pickup or repair was beyond it, even just on the road after its
   stop. A check-in at the group's own stop, or at the one just before them, isn't beyond them.
2. Cars are proposed nearest first, except that those which have probably passed a group come last.
   Those are never asked for seats for that group, and a quiet car is never asked for any.
3. A car never promises more seats than it has empty, across all the groups that it's fetching. Nor
   is it ever asked for more than it has free, across all groups.
4. A group is never promised more seats than it has fans waiting, even if two drivers accept together.
5. Fans count as rescued only once they're confirmed aboard. A promise rescues nobody, and
   confirming one pickup never ends another.
6. Nobody is left waiting for a car that has passed them, broken down or left the convoy.
7. A stop that's held keeps its place on the route, though it can be renamed and retimed. A car holds
   each stop that it has reached. A breakdown holds the stop after it too, and so does a car whose
   latest pickup or repair was on the road. If an older trip's route was cut short behind such a car,
   it counts as at the ground, and stops may still be added after that.
8. A guess about time never ends a promise, or changes who may accept or confirm.

### Who may see and do what
9. Only organizers, and people who joined a trip by its link, see its board. The link shows its plan.
10. Only organizers plan, change and delete trips, see their links, and remove people from them.
11. Only its driver or an organizer checks a car in, says that it's still coming, reports its
    breakdown or takes it off the board.
12. Only a car's own driver promises its seats.
13. Only the two drivers concerned, or an organizer, confirm a pickup, call it off, or list that car
    as unable to help that group.
14. Only an admin makes someone an organizer. An admin is an organizer too.

### Phone numbers and the log
15. Once a trip is over, no page or reply gives its drivers' phone numbers to anyone, even an
    organizer, and that goes for its log too. They stay saved until the trip is deleted. A number
    that's typed anywhere else, such as in a trip's note, is shown like any other text.
16. A number in the log is that of the driver whom its line is about, and never that of someone who
    entered it for them. Only a report of a breakdown, a promise and a confirmed pickup have one, as
    in "Ring 07700 900111.", before any "Entered by". It's the number that the car then had, without
    spaces at its ends, and there's none if that was blank.
17. A line of the log keeps its words and its number, even if its car is edited or taken off the
    board, or its driver leaves the trip or is removed.

### Changing a breakdown
18. While seats are promised, a group's number is only lowered by a confirmation, or by someone who
    has said that those fans didn't leave in a promised car. The form's question names each such car.
    "Yes" saves nothing, and says to press "They're aboard". "No" saves, unless another car has
    promised since, when they're asked again. A number below the promised seats is simply refused.
19. Nothing pressed about one breakdown changes a later one. An update or a repair from a screen that
    shows the earlier one is refused, saying that it's over, and an open dialog gives way to the same
    words as the screen catches up. A dialog about one of its pickups just closes.
20. A group's saved place, which is its stop or stretch of road together with its minutes, is always
    one that somebody chose, whole. If two people change it differently, the second is shown both, and
    can't save until they choose. If one changes the place and the other the number or the
    directions, both are kept.

## Other rules
### Trips and people
- A trip has a meeting point and then 1 to 20 stops, the last of which is the ground.
- A trip can't be given a kickoff that has passed, and it has to set off before kickoff.
- An organizer sees every trip without joining it. Removing someone from a trip replaces its link.
- While fans are stranded, their driver can't leave the trip or be removed, and it can't be deleted.
  Deleting a trip removes its cars, its log and its list of travelers.
- A trip that's over keeps the car of someone who leaves it afterward.
- Admins can demote or disable each other. A disabled driver's car and promises stay on the board.

### Cars
- Someone drives one car on a trip. "Passengers" doesn't count the driver.
- A check-in only goes forward, and may skip stops. It may be taken back for ten minutes, and the car
  then counts as never having been there.
- A car can't check in past a group that it promised to fetch, or with fewer empty seats than it
  promised, until that pickup is confirmed or called off.
- A car that's taken off the board loses its check-ins. If it had any, or had broken down, and is
  added again, it isn't proposed and can't accept until it checks in. That may be further back than it
  had got to, which is how an older slip is mended.
- A car has gone quiet when nothing has been heard from it for the driving time to its next stop, and
  20 minutes more, or just those 20 if it hasn't set off. Time doesn't count until the convoy has set
  off. A car is heard from when it's added, checks in, gives its numbers, says that it's still coming,
  accepts a pickup, has one confirmed or is repaired, but not by "Can't help".
- If an edit of a car has a phone number, and its reply is lost, the page says that it was saved and
  asks for a reload. That reply isn't kept, since it could be asked for again after the trip.

### Groups and pickups
- The number waiting is the stranded driver's to give, whatever they last checked in with.
- A group can't be put behind its own car's last check-in, or at the ground.
- A group on the road may say how many minutes' drive past the stop it is, from 0 to that leg's
  minutes, and its card and the log show that. Any others are refused. Blank counts as halfway,
  rounded down. If the leg is shortened, the group is at its end at most. Choosing another stop or
  stretch clears the minutes, and changing only the minutes isn't a move.
- One confirmation is enough, and turns empty seats into passengers. If fewer got in than were
  promised seats, the rest need a ride again.
- Nobody can confirm a pickup while its car has a promise to a group further back, and the refusal
  names that group's driver. A stop is further back than the road after it. Groups at the same stop,
  or on the same stretch of road, may be confirmed in either order.
- A confirmed pickup or a repair counts as a check-in at the group's stop, or the one before it, and
  puts the car at the group's minutes, or halfway if it was saved with none. Neither can be taken
  back, so after a mistaken confirmation, raise the number who are waiting.

### Who is asked
- Each group asks the nearest cars for the seats that earlier groups haven't, and keeps its turn if it
  moves or gives a new number. A driver may accept more than that, and the asking is then worked out
  afresh.
- A car that hasn't set off is listed after those that have, apart from any that have probably passed.
- Of two cars from the same stop, the one that should reach the group sooner is first, even if it's
  quiet. In a tie, one that had a pickup or a repair on the road after the stop is first. Otherwise
  the earlier is, unless the group is at that very stop.
- A backup keeps its place in the list. The card and the driver's request both give the first reason
  that's true: it's quiet, it has probably passed, other groups, earlier or later, have asked for all
  of its seats, or nearer cars are enough.
- A car that can't help, or whose pickup was called off, isn't proposed to that group again unless
  the group moves. Its driver can still accept.
- A card advises a taxi for the fans who need a ride, and for whom no seat is asked.

### Times
- A car is due with a group at the time of its latest check-in, pickup or repair, plus the plan's drive
  from there, or minus it if the car was further along their stretch. If it's still at the meeting
  point, it waits there until the convoy sets off. For a group at or beyond its next stop, it reaches
  that stop no earlier than it was last heard from. One that hasn't set off has no due time.
- A car is overdue more than 10 minutes after it's due. It has then probably passed the group, if its
  last stop is theirs or the one just before their stretch of road. That makes it only a backup for
  them, even if it's fetching some of them, and other groups may ask for its seats.
- "Still coming" is offered to an overdue driver, and to an organizer for an overdue car on the card.
  The car is then due with that group no earlier than that moment, until the group moves. Accepting
  says the same. It's refused for a car that has broken down, must check in first or is beyond the
  group, but not for one that's early. It doesn't take back a "Can't help", and neither is logged.
- Each promise, listed car and driver's request shows when the car should reach the group, which is
  when it's due or else now, and then the ground. An overdue promise is marked. There are no times
  for a quiet car, or for a backup that has probably passed, though the latter's promise has them. A
  past trip shows no times, and marks nothing as overdue.
- A time at the ground is marked if it's after kickoff, even by seconds. That car is still asked, and
  the card says how many fans, promised a seat or asked for, would miss kickoff, and advises a taxi.
- On the road, a car's arrival time counts from its last check-in, pickup or repair, and isn't shown
  while it's quiet. A card may show a later one, after "Still coming".

### The rest of the board
- "Rescued" counts each pickup, so a fan whose rescuer breaks down too may be counted twice.
- "Free seats" counts every car that's running and hasn't arrived, wherever it is.
- In the last 24 hours before kickoff, the header gives the hours and minutes left, to the nearest minute.
- The board shows the last 100 lines of a trip's log.

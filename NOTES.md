# Notes

## Open questions
- **Has a car passed a group if it checked in at the stop where they wait, or at the one just before
  them?** The board can't know. It isn't *beyond* them, so it's proposed, with the time of its
  check-in, and its driver can answer "Can't help".
- **May a check-in be taken back?** A slip of the thumb would otherwise hide a car's seats for the
  rest of the day. So it may, for ten minutes, and the car then counts as never having been there.
- **When has a car gone quiet?** The brief gives no time, and legs differ. So it's 20 minutes after
  the car was due at its next stop, or after it was last heard from if that's later.
- **Who confirms that fans are aboard?** Either of the two drivers, or an organizer. One is enough.

## Rules that must always hold
### Rescues
1. A car that has checked in beyond a breakdown is never proposed for it, and can't accept it.
2. Cars are proposed nearest first.
3. A car never promises more seats than it has empty, across all the groups that it's fetching.
4. A group is never promised more seats than it has fans waiting, even if two drivers accept together.
5. Fans count as rescued only once they're confirmed aboard. A promise rescues nobody.
6. Nobody is left waiting for a car that has passed them, broken down or left the convoy.
7. A stop that a car has reached keeps its place on the route.

### Who may see and do what
8. Only organizers, and people who joined a trip by its link, can see anything of that trip.
9. Only organizers plan, change and delete trips, see their links, and remove people from them.
10. Only its driver or an organizer checks a car in, reports its breakdown or takes it off the board.
11. Only a car's own driver promises its seats.
12. Only the two drivers concerned, or an organizer, confirm a pickup or call it off.
13. Only an admin makes someone an organizer. An admin is an organizer too.

## Other rules
- A trip has 2 to 20 stops. The first is where everyone meets, and the last is the ground.
- A trip can't be given a kickoff that has passed, and it has to set off before kickoff.

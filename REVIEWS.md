# Reviews
Bugs 1 to 3 have since been fixed, and questions 1 and 6 settled as NOTES.md says. The rest stand, and
README.md lists those that could mislead a rescue.

## 2027-01-09, at 79ad887
I read the server and the page, and played scenes on both: screens that are out of date, double
presses, a reload in the middle of a form, edits of the plan during a rescue, a clock change, the
longest names on a phone, and random presses. On the built server I tried a stranger, a repeated
call, 30 drivers accepting together, and a kill and restart, with 149 cars, 20 stops, 40 stranded
groups and about 2,400 lines of log. That all held, apart from the two bugs below.

The cases use the tests' trip. From Club car park it's 30 minutes to Keele, 45 more to Charnock
Richard, 60 to Tebay and 40 to Brunton Park. Kickoff is at 13:00.

### Bugs
**1. "The car is moving again", from an old screen, ends a later breakdown, and its fans vanish.**
- Input: at 10:00 Ann breaks down at Keele, with 4 waiting. An organizer has the board open, and
  loses their signal. Ann gets going, and at 10:45 breaks down at Charnock Richard, again with 4
  waiting. Eve, who has checked in at Keele, accepts 3. The organizer's screen still says "Ann's group, at
  Keele". They press "The car is moving again" and "Rejoin the convoy", and their signal comes back.
- Right answer: it's refused, since it's about a breakdown that's over. README.md said that a screen
  which is out of date is refused, and rule 5 has fans wait until they're confirmed aboard. The same
  press is refused if the second breakdown has 3 waiting. But the form offers everyone in the car,
  so the same number twice is the likely case.
- What it did: it ended the breakdown at Charnock Richard, with no warning. "Need a ride", "Pickup
  coming" and "Rescued" are all 0, with four fans at the roadside. The log says "Ann is moving
  again." and "Eve is no longer picking up Ann's group.", and the road has Ann's car due at 12:25.

**2. After a stop is added, a car that was repaired beyond it is asked to fetch a group there.**
- Input: Eve checks in at Keele at 10:00, and breaks down 40 minutes past it. At 10:40 she's moving
  again, with 3 empty seats. An organizer then adds Sandbach, 10 minutes after Keele, and makes the
  drive from there to Charnock Richard 35. Ann reports 3 waiting at Sandbach.
- Right answer: Eve isn't proposed and can't accept, by rule 1, since her repair was 30 minutes
  beyond Sandbach. Ann is told to think about a taxi. Refusing the edit would do too, as it is
  refused while Eve is still broken down.
- What it did: Ann's card has Eve "10m back" and "Asked for 3", and doesn't say that they have no
  seat. Eve is still asked 25 minutes later, and her acceptance is taken. The edit also moved her
  arrival from 12:25 to 12:55, though the road is as long as before.

### For the owner to decide
Each of these follows NOTES.md, or a gap that README.md names, and could hurt someone. I saw them all.
1. **Should minutes decide which of two cars is nearer?** Al and Bea checked in at Keele. Al is
   repaired 5 minutes past it at 10:50, and Bea 40 minutes past it at 10:51. Sam has 3 waiting at
   Tebay. The card calls both "1h 45m back", and asks Al, who would reach the ground at 13:10. Bea
   would be there at 12:36, but is a backup, because "Nearer cars are enough." Sam is told that all
   3 would miss kickoff, and to think about a taxi. NOTES.md puts the earlier car first, and the
   ticket that added minutes kept that order, but SPEC.md says nearest first.
2. **Should minutes decide whether a car is beyond a group?** Eve picks someone up 28 minutes past
   Keele, and Ann then reports 3 waiting 20 minutes past it. Eve is "one stop back" and "Asked for
   3", until she has "probably passed" a few minutes later. A promise lasts longer: if she had
   promised 3 seats to a group 5 minutes past Keele, and confirms a pickup at 40, they stay under
   "Pickup coming", marked overdue. NOTES.md allows both, but rules 1 and 6 read as if it didn't.
3. **Should a car that hasn't set off hold back the taxi advice?** At 11:45 Cy, with no check-in,
   presses "Not there yet, all fine". Ann has 4 waiting at Tebay. Cy is "Asked for 4", and the card
   gives no warning, though the drive from the meeting point would end at 14:40.
4. **Should a pickup count as being where the group is now?** Eve promises 2 seats to Ann's group
   at Keele. The group's place is changed to Tebay, and Eve confirms from a screen that still says
   Keele. She's then "Checked in at Tebay", and a group at Charnock Richard is told that there's no
   seat, though she has 2. A breakdown that's reported at Tebay by mistake, and ended with "The car
   is moving again", does the same. Only taking the car off the board undoes either.
5. **Should a driver who has gone be able to take their number out of the log?** Eve promises seats,
   and is removed from the trip. Someone who joins afterward still reads her number. The ticket asks
   for that.

## 2027-01-09, second review, at 9b1d242
I looked where the first review didn't: two people in the same form, dialogs whose car or promise
goes away, accounts and roles, and the saved data. The code hasn't changed since then, so bugs 1 and
2 and questions 1 to 5 are still open. The numbers here follow on from those, with the same trip.

These held:
- Two organizers who each add a stop, mistyped years, an acceptance whose replies are lost for two
  minutes, a route that grows while a board is offline, and an old "Update" form after a later
  breakdown elsewhere.
- Signing up while invited, an organizer inviting a pending admin again, an ADMIN_EMAIL that's
  already a member's, and demoting or disabling someone whose screen is open.
- On the built server: an upgrade from 5d1c958 in the middle of a rescue, deleting a trip with 5,000
  lines of log, and a data file cut short, with which it refuses to start.

### Bugs
**3. When two people correct a group's place together, it's put somewhere that neither chose.**
- Input: Ann has 3 waiting at Keele, and they get a tow up the road. An organizer opens "Update place
  or number", and chooses "at Charnock Richard". Meanwhile Ann saves "between Keele and Charnock
  Richard", with 40 minutes. Eve has checked in at Keele and Raj at Charnock Richard, with 3 empty
  seats each. The organizer presses Save, is told to check it and try again, and presses Save again.
- Right answer: the group is at one of those two places, and the organizer is asked which. The form
  does that for the number waiting, with "Keep mine" and "Use theirs".
- What it did: it changed the organizer's choice to "between Charnock Richard and Tebay", with Ann's
  40 minutes. The first Save marked only the minutes as changed, and asked nothing. The second saved
  "Ann now has 3 waiting 40 minutes past Charnock Richard", 45 minutes beyond where Ann said. Eve,
  who was coming up behind them, became a backup. Raj, who was beyond Ann's place, was "Asked for 3",
  and his acceptance was taken.
- The same happens if Ann gives no minutes, and then no field is marked. And if the organizer types
  40 minutes past Keele while Ann moves to the next stretch, that's saved as 40 past Charnock Richard.

**4. A car's dialog opens by itself on an organizer's screen.** This is minor.
- Input: on Cars, an organizer opens Eve's car and takes it off the board, which is how an old slip is
  mended. The dialog closes. They stay on that screen, and 20 minutes later Eve adds her car again.
- Right answer: her row comes back, and nothing else happens.
- What it did: "Eve's car" opened over the sheet, with its "Check in" button, and blocked the screen
  until it was closed.

**5. A name in Arabic or Hebrew scrambles the number after it.** This is minor.
- Input: a driver named محمد has checked in at Keele, and a group is waiting at Charnock Richard.
- Right answer: the card has his name and then "· 45m back", as it does for Raj.
- What it did: in Chromium it reads, from the left, "45 ·", his name, and "m back". On the road, a
  stranded driver named שרה has her name between the "3" and "still need a ride".

### For the owner to decide
I saw each of these. None breaks a rule in NOTES.md.
6. **Should the board guard against taking the same fans off twice?** Ann has 4 waiting, and Eve has
   promised 2 seats. Those two get in, and Ann answers "How many are waiting for a ride?" with 2.
   Eve, whose dialog was already open, then confirms 2 aboard. The card says "Nobody is waiting",
   with two fans at the roadside, and neither driver is warned. Ann's form doesn't say to count those
   who have a promise until it's confirmed. This is the one that matters most.
7. **Should a board in a background tab raise the alarm?** Its title is meant to begin "(3 stranded)".
   With the tab hidden, it still had no count 30 minutes after a breakdown, and got one only when it
   was shown. README.md says that the board updates while it's open.
8. **Should a new name change what's already on the board?** Ann calls off Eve's pickup, and then
   renames herself Olive. The earlier line now ends "Entered by Olive." Bob answers "Can't help", and
   is removed from the trip. He can still write on that group's card, after "Not being asked again:",
   by renaming himself, as in "anyone. Taxi booked, ring 07700 900666".
9. **Should a pasted phone number be tidied?** "07700 900222" with a no-break space, as a web page may
   have it, is refused with "Enter a phone number in digits, or leave it blank." It looks right, so a
   driver may leave it blank, and then can't be rung.
10. **Should two edits of the route be merged if one replaces the ground?** One organizer adds
    Southwaite before the ground, while another removes the ground and adds a new one. After the same
    "check it and try again" as in bug 3, the route is saved with Southwaite last, as the ground.

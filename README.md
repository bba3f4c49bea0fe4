# Nobody Misses Kickoff

A convoy board for a supporters' club's away games. An organizer lists the stops and sends the club a link. Drivers check in along the road with their passengers and empty seats. If a car breaks down, the board proposes pickups from cars that haven't passed it, nearest first, and everyone sees who still needs a ride and which cars have gone quiet.

    ADMIN_EMAIL=you@example.com ADMIN_PASSWORD=choose-a-password stet run --watch

Open http://127.0.0.1:8081, sign in as that admin, and plan a trip. Others open the trip's link and make an account, with a code that's mailed to them. `stet run` prints that mail. The server also starts with no settings, but nobody can plan a trip until there's an admin. Admins make others organizers under People, and can demote or disable each other. It needs Node 22.15 or later.

The board updates while it's open. It sends no notifications and doesn't use GPS, so it has a button to call each driver who gave a number. The log also gives that number for a breakdown, a promise or a pickup, and keeps it if the car is edited or leaves. Once a trip is over, 12 hours after kickoff, nobody is given those numbers, on the board or in the log, not even an organizer. They stay in the server's saved data until the trip is deleted. A number that's typed anywhere else, such as in a trip's note, is shown like any other text.

A group's card says when each car should reach them and then the ground, and how many would miss kickoff. **These times are guesses** from a car's last check-in, pickup or repair and the plan's driving times, so a long rest or traffic makes them wrong. A car from the group's own stop, or the one just before them, that's more than 10 minutes overdue has probably passed, and is only a backup until its driver answers "Still coming" or accepts. No guess ends a promise, or stops anyone from accepting or confirming.

Each free seat is asked for by one group only, and the group that reported first is served first. That holds even where another sharing would seat more: the first group may take the only car that can reach the second, which is then told to find a taxi, though another car could have fetched the first. Drivers can mend that, since they may accept fans that they weren't asked for.

Fans who get into a promised car come off the number waiting when someone presses "They're aboard". So whoever lowers that number while seats are promised is asked whether any of those fans left in such a car. **The answer is taken on trust.** After a wrong "No", the confirmation takes them off again, and the board shows too few at the roadside until someone raises the number.

NOTES.md has the rules, and any question that's still open.

## Limits that could mislead a rescue
REVIEWS.md has an example of each. When in doubt, ring the driver.
- **Minutes don't decide whether a car is beyond a group on the same stretch.** A car that's a few minutes past them may still be asked, and its promise stays under "Pickup coming", marked overdue.
- **A car that hasn't set off is asked, and has no times.** So the card may give no advice about a taxi, though that car would miss kickoff.
- **A pickup or a repair puts a car where the group is now saved,** even if that was a mistake or the screen showed an earlier place. Groups further back then aren't offered its seats. Taking the car off the board and adding it again mends that.
- **A board in a background tab doesn't update,** so its title gives no warning of a breakdown until it's shown.
- **Names aren't checked, and follow a renaming.** "Entered by" and "Not being asked again" show a person's present name, even one who was removed from the trip. So don't trust a message or a number there.
- **A name in Arabic or Hebrew can scramble the number beside it,** as in "45m back" or "3 still need a ride".
- **A pasted phone number with a no-break space is refused,** though it looks right. Type it in, since a driver who leaves it blank can't be rung.
- **Two organizers' edits of the route are merged.** If one replaces the ground while the other adds a stop, that stop may end up as the ground, so check the order before saving again.
- **On Cars, an organizer's dialog for a car that was taken off opens again by itself** when that car is added back. Close it, or its "Check in" may put the car where it isn't.

## What's proved
`stet prove` shows all of this, for any convoy and any one call that doesn't panic.

Here "beyond" and "further back" go by stops, and by the stretches of road between them. **Two places on the same stretch count as level, whatever their minutes.** So a car that had a pickup 40 minutes past a stop may still be listed for a group 5 minutes past it, and keeps a promise to them. Only the guess that it has probably passed stops it from being asked.

**Proposals**
- A car that has checked in beyond a breakdown is never proposed for it, and nor is one whose latest pickup or repair was beyond it. One that loses its check-ins by leaving the board isn't proposed at all until it checks in again, which may be further back. A check-in that's taken back doesn't count.
- Apart from those, every running car that has a free seat and hasn't declined is proposed, once, for as long as the group needs a ride.
- Cars are listed by their last stop, nearest first, but those that have probably passed come last. Of the others, two from the same stop are listed by when they should reach the group. The order of a tie is only tested.
- A car is only asked for seats once each one before it is quiet, or has been asked for all of its own.
- Groups that are waiting are served in the order in which they reported. The order of two that reported at the same instant is only tested.
- A group asks for as many seats as it needs, from those that earlier groups haven't asked for. It's only left short if no car on its list has such a seat, apart from cars that are quiet or have probably passed.
- Across all groups, a car is never asked for more seats than it has free, and a quiet car is never asked for any.
- A car that has probably passed a group is never asked for seats for it.

**Times**
- When a car is due with a group, and whether it's overdue or has probably passed, are just as NOTES.md says. Finding its latest check-in, pickup or repair is only tested.
- A car is never taken to have passed a group within 10 minutes of saying that it's still coming, or of accepting. That word is kept until the group moves, and new minutes alone aren't a move.
- Each promise and listed car has the times that NOTES.md gives it, or none where it says so, and the card counts the fans in the late ones as missing kickoff. A car that's quiet or hasn't set off has no times, so its fans aren't counted. No car is shown to reach a group in the past.
- Until the trip is over, the passing of time never hides or ends a promise. Nor does it change who may accept, for how many fans, or who may confirm a pickup or call it off.
- The check on a report refuses any minutes at a stop, or beyond the end of the leg. That it lets the others through, and that reporting and updating both make it, is only tested.

**Changes to a convoy**
- A car's promises never exceed its empty seats, and a group's never exceed the fans who are waiting.
- Nobody has a promise from a car that has broken down or left, or whose check-ins or latest pickup or repair put it beyond them.
- Only a confirmation adds to the rescued, and by no more than was promised. It takes just that many off the roadside and puts them in the car.
- Confirming one pickup never ends another, and it's refused while that car has a promise to a group further back. That the refusal names the right driver is only tested.
- Check-ins only go forward, and are kept. An undo drops only that car's latest, within ten minutes, and never one from before a pickup or a repair. Removing a car drops only its own.
- A group's number waiting only falls when its own fans are confirmed aboard, it's given a new number, or its car is moving again.
- While a group has promises, a lower number is refused unless it comes with the word that none of those fans left in any of the promised cars. That the page asks, names those cars and only gives that word after a "No" is only tested.
- Updating or ending a breakdown is refused unless the request names that car's present one. That the page names the one that it showed is only tested.
- Seats are only promised by accepting. A promise stands until it's confirmed or called off, or its car can't fetch that group any more.
- Each change is accepted exactly when the rules allow it, and leaves other cars, groups and promises alone. One that's refused changes nothing. That a request leads to the right change, to the right car or breakdown, and that it's saved, is only tested.

**The board that the server sends**
- Every car and every stranded group is on it once, with its true numbers and the proposals above.
- It has each driver's phone number until the trip is over, and none after that, whoever asks.
- A car that's listed but asked for no seats is a backup. It comes with the first of these reasons that's true: it's quiet, it has probably passed, other groups have asked for all of its seats, or the cars listed before it are enough. The last is never given while some of the group have no seat.
- Everyone at the roadside is counted once, under "Need a ride" or "Pickup coming". The totals of rescued fans, quiet cars, free seats and fans at the ground add up too.
- A car is shown as quiet exactly when NOTES.md says so, and never before the convoy sets off or within 20 minutes of a word from it. Drawing all this on the page is only tested.

**The log**
- If a new line has a number, it's that of the driver whose name the line begins with, as their car then has it, without spaces at its ends. It's saved with that line, whoever entered it. That a change logs the right lines about the right drivers, and which of them have a number, are only tested.
- No route changes a saved line or its number, short of deleting the trip. So editing a car, or taking it off the board, doesn't.
- Each line that the server sends has its saved words, and then its saved number, if it has one, until the trip is over. After that it has only the words, whoever asks. Fetching the latest lines, and that their words hold no car's number, are only tested.

**Who may see and do what**
- Only an organizer changes a trip's plan, who else is on it, or someone else's name.
- Only its driver or an organizer changes a car or its breakdown, or says that it's still coming. The exception is confirming a pickup, which changes both the rescuer's car and the group.
- Only a car's driver promises its seats. Only the two drivers or an organizer confirm a pickup, call it off, or list that car as unable to help.
- It isn't proved who may clear a "Can't help" or a "Still coming", or change the record that a car left the board midway.
- A change of plan keeps each stop that a car has reached in its place, and the stop after a breakdown too. A car that was last placed on the road holds the next stop, if the route has one, so no stop can be put behind it. That other edits are let through is only tested.
- Deleting a trip removes its convoy, its log and its travelers.
- Only organizers and a trip's travelers get to read its saved convoy and log, or have it in their list. Anyone else who asks for its board, log, plan or travelers by its id gets the same answer whatever is saved. The list of travelers comes with the trip's link only for an organizer.

The proofs take the word of Stet's store for what it holds, and of its sign-in for who is calling. They count promised seats, free seats and fans in need with the same small functions as the code does, which a test compares with a plain tally.

## What's only tested
- **Checked on every save, and tested:** that no car or breakdown is put beyond the end of the route.
- **Drivers who act together.** The proofs are about one change at a time. Tests race several drivers against the real server, and lose replies and crash it.
- **Two people who change a group's place.** Each pair of six places is entered together, to see that the one that's saved was chosen whole.
- **Where a car is, over a whole day.** Generated days keep their own record of where each driver was last put, to see that nobody beyond a group is proposed or accepted.
- **The mutations.** Generated days are played on the server and on a bare convoy, and compared. A search also sends bad requests to every route that saves, with three fixed seeds. It can't replay a mailed code, so setting a password by a link has a generated test of its own.
- **Leaks by other routes.** Scenes are played twice, to see that no reply tells an outsider of a breakdown, or a member of another's email address. Nothing looks at how long a reply takes.
- That a past trip's phone numbers are also kept out of its pages, and out of the reply to an edit of a car. The two tests of a page's source need `stet test --browser`, so the gate skips them.
- That joining takes the trip's link, that a removal replaces it, that only an admin makes an organizer, that a trip which is over can't be changed, and that a screen which is out of date is refused. Each button on a group's card is pressed about one breakdown, to see that it leaves the car's next alone.
- A car's arrival guess on the road, the times in the request of a driver who isn't listed, which cars are marked overdue or offered "Still coming", the words of the log, that nobody else is listed as fetching a group, and all of the page.

Run the tests with `stet test`. The gate is `stet prove --thorough` and `stet test --thorough --scripts`.

## The code
Start at src/convoy.stet, which has the rules of a rescue, and src/proposals.stet. src/progress.stet has the guesses about time. src/state.stet is what's saved, and src/access.stet says who may do what. The page is in site/, and share/ has the types that both sides use.

The page uses Stet's data_table, sortable, dialog, menus, toasts, relative_time, avatar and icons. On the last day the header counts down by itself, since relative_time gives only one unit. It leaves out tabs, since a trip's sections are links with addresses of their own. It leaves out combobox, since a phone's own picker is better for a few stops, and tooltips, since most people use it by touch.

## Putting it online
Stet's pages are experimental, and `stet doc KNOWN.pages` lists their known bugs.

For a hosting service, run `stet release --verify --target x86_64-linux-gnu` and then `stet deploy docker`, which adds a Dockerfile and out/backup. Ship everything in out/, and give it these settings. `stet doc DEPLOY BACKUPS` has the rest.
- HOST=0.0.0.0 serves other machines, and PORT is 8080 by default. HOSTS lists the names that people call it by, separated by commas, such as notes.example.com or a router's nas.lan or nas.fritz.box. The server refuses any other, apart from an address or a local name such as localhost.
- STET_BEHIND_PROXY=https says that a proxy in front of it handles TLS. With no proxy, as on a local network, set it to `none`. Passwords and cookies then travel unencrypted.
- DATA is the folder that it saves in, which has to be on a disk that lasts. After the first start, set DATA_THERE=1, so that it won't start empty if that disk is missing. Back it up with `out/backup --from FOLDER --to NEW_FOLDER`, and never with cp.
- ADMIN_EMAIL and ADMIN_PASSWORD add an admin. Use an address that's yours, since its mail can reset the password. If no admin can sign in, a new address adds another.
- SMTP is the mail relay's HOST:PORT, and SMTP_LOGIN is user:password@HOST if it needs a login. MAIL_FROM is the sender's address, and SITE_URL is where a mail's links lead.

# Nobody Misses Kickoff

A convoy board for a supporters' club's away games. An organizer lists the stops and sends the club a link. Drivers check in along the road with their passengers and empty seats. If a car breaks down, the board proposes pickups from cars that haven't passed it, nearest first, and everyone sees who still needs a ride and which cars have gone quiet.

    ADMIN_EMAIL=you@example.com ADMIN_PASSWORD=choose-a-password stet run --watch

Open http://127.0.0.1:8081, sign in as that admin, and plan a trip. Others open the trip's link and make an account, with a code that's mailed to them. `stet run` prints that mail. The server also starts with no settings, but nobody can plan a trip until there's an admin. Admins make others organizers under People, and can demote or disable each other. It needs Node 22.15 or later.

The board updates while it's open. It sends no notifications and doesn't use GPS, so it has a button to call each driver who gave a number. The log also gives that number for a breakdown, a promise or a pickup, and keeps it if the car is edited or leaves. Once a trip is over, 12 hours after kickoff, nobody is given those numbers, on the board or in the log, not even an organizer. They stay in the server's saved data until the trip is deleted. A number that's typed anywhere else, such as in a trip's note, is shown like any other text.

A group's card says when each car should reach them and then the ground, and how many would miss kickoff. **These times are guesses** from a car's last check-in, pickup or repair and the plan's driving times, so a long rest or traffic makes them wrong. A car from the group's own stop, or the one just before them, that's more than 10 minutes overdue has probably passed, and is only a backup until its driver answers "Still coming" or accepts. No guess ends a promise, or stops anyone from accepting or confirming.

Each free seat is asked for by one group only, and the group that reported first is served first. That holds even where another sharing would seat more: the first group may take the only car that can reach the second, which is then told to find a taxi, though another car could have fetched the first. Drivers can mend that, since they may accept fans that they weren't asked for.

NOTES.md has the rules, and any question that's still open.

## What's proved
`stet prove` shows all of this, for any convoy and any one call that doesn't panic.

**Proposals**
- A car that has checked in beyond a breakdown is never proposed for it, and nor is one whose latest pickup or repair was beyond it. One that loses its check-ins by leaving the board isn't proposed at all until it checks in again.
- While a group needs a ride, every other running car that has a free seat and hasn't declined is proposed, once.
- Those that have probably passed come last. Otherwise they go from the nearest stop back, and a car is only asked for seats once each one before it is quiet, or has been asked for all of its own. Which of two cars from the same stop is nearer is only tested.
- Groups that are waiting are served in the order in which they reported. Each asks only for seats that earlier groups haven't, asks for no more than it needs, and leaves nobody over while a car on its list has such a seat, unless that car is quiet or has probably passed. The order of two that reported at the same instant is only tested.
- Across all groups, a car is never asked for more seats than it has free, and a quiet car is never asked for any.
- A car that has probably passed a group is never asked for seats for it.

**Times**
- When a car is due with a group, and whether it's overdue or has probably passed, are just as NOTES.md says. Finding its latest check-in, pickup or repair is only tested.
- A car is never taken to have passed a group within 10 minutes of saying that it's still coming, or of accepting. That word is kept until the group moves, and new minutes alone aren't a move.
- Each promise and listed car has the times that NOTES.md gives it, or none where it says so, and the card's count of those who would miss kickoff is the sum over the late ones. No car is shown to reach a group in the past.
- Until the trip is over, the board lists every promise, and neither who may settle it nor how many a driver may accept depends on the time. Nor does whether a convoy takes an acceptance or a confirmation, or keeps a promise.
- The check on a report refuses any minutes at a stop, or beyond the end of the leg. That it lets the others through, and that reporting and updating both make it, is only tested.

**Changes to a convoy**
- A car's promises never exceed its empty seats, and a group's never exceed the fans who are waiting.
- Nobody has a promise from a car that has broken down or left, or whose check-ins or latest pickup or repair put it beyond them.
- Only a confirmation adds to the rescued, and by no more than was promised. It takes just that many off the roadside and puts them in the car.
- Confirming one pickup never ends another, and it's refused while that car has a promise to a group further back. That the refusal names the right driver is only tested.
- Check-ins only go forward, and are kept. An undo drops only that car's latest, within ten minutes, and never one from before a pickup or a repair. Removing a car drops only its own.
- A group's number waiting only falls when its own fans are confirmed aboard, it's given a new number, or its car is moving again.
- Seats are only promised by accepting. A promise stands until it's confirmed or called off, or its car can't fetch that group any more.
- Each change is accepted exactly when the rules allow it, and leaves other cars, groups and promises alone. One that's refused changes nothing. That a mutation makes the right change, with the car and numbers that it was sent, and saves it, is only tested.

**The board that the server sends**
- Every car and every stranded group is on it once, with its true numbers and the proposals above.
- It has each driver's phone number until the trip is over, and none after that, whoever asks.
- Each backup comes with the first of its four reasons that's true, and that's never "nearer cars are enough" while some of the group have no seat.
- Everyone at the roadside is counted once, under "Need a ride" or "Pickup coming". The other totals are the sums that they should be.
- A car is shown as quiet exactly when NOTES.md says so, and never before the convoy sets off or within 20 minutes of a word from it. Drawing all this on the page is only tested.

**The log**
- If a new line has a number, it's that of the driver whose name the line begins with, as their car then has it, without spaces at its ends. It's saved with that line, whoever entered it. That a change logs the right lines about the right drivers, and which of them have a number, are only tested.
- No route changes a saved line or its number, short of deleting the trip. So editing a car, or taking it off the board, doesn't.
- Each line that the server sends has its saved words, and then its saved number, if it has one, until the trip is over. After that it has only the words, whoever asks. Fetching the latest lines, and that their words hold no car's number, are only tested.

**Who may see and do what**
- Whichever route saves it, only an organizer changes a trip's plan, who else is on it, or someone else's name. Only its driver or an organizer changes a car or its breakdown or says that it's still coming, only its driver promises its seats, and only the two drivers or an organizer settle a pickup or list a car as unable to help. That rule lets a confirmation change both of the cars concerned. It doesn't cover taking a car off that list, forgetting that it's still coming, or the note that a car left midway.
- A change of plan keeps the stops that are in use in their places. A trip's log isn't rewritten, and deleting a trip removes its convoy, its log and its travelers.
- Only organizers and a trip's travelers get to read its saved convoy and log, or have it in their list. Anyone else who asks for its board, log, plan or travelers by its id gets the same answer whatever is saved. The list of travelers comes with the trip's link only for an organizer.

The proofs take the word of Stet's store for what it holds, and of its sign-in for who is calling. They count promised seats, free seats and fans in need with the same small functions as the code does, which a test compares with a plain tally.

## What's only tested
- **Checked on every save, and tested:** that no car or breakdown is put beyond the end of the route.
- **Drivers who act together.** The proofs are about one change at a time. Tests race several drivers against the real server, and lose replies and crash it.
- **Where a car is, over a whole day.** Generated days keep their own record of where each driver was last put, to see that nobody beyond a group is proposed or accepted.
- **The mutations.** Generated days are played on the server and on a bare convoy, and compared. A search also sends bad requests to every route that saves, with three fixed seeds. It can't replay a mailed code, so setting a password by a link has a generated test of its own.
- **Leaks by other routes.** Scenes are played twice, to see that no reply tells an outsider of a breakdown, or a member of another's email address. Nothing looks at how long a reply takes.
- That a past trip's phone numbers are also kept out of its pages, and out of the reply to an edit of a car. The two tests of a page's source need `stet test --browser`, so the gate skips them.
- That joining takes the trip's link, that a removal replaces it, that only an admin makes an organizer, that a trip which is over can't be changed, and that a screen which is out of date is refused.
- A car's arrival guess on the road, the times in the request of a driver who isn't listed, which cars are marked overdue or offered "Still coming", the words of the log, that nobody else is listed as fetching a group, and all of the page.

Run the tests with `stet test`. The gate is `stet prove --thorough` and `stet test --thorough --scripts`.

## The code
Start at src/convoy.stet, which has the rules of a rescue, and src/proposals.stet. src/progress.stet has the guesses about time. src/state.stet is what's saved, and src/access.stet says who may do what. The page is in site/, and share/ has the types that both sides use.

The page uses Stet's data_table, sortable, dialog, menus, toasts, relative_time, avatar and icons. On the last day the header counts down by itself, since relative_time gives only one unit. It leaves out tabs, since a trip's sections are links with addresses of their own. It leaves out combobox, since a phone's own picker is better for a few stops, and tooltips, since most people use it by touch.

## Putting it online
Stet's pages are experimental, and `stet doc KNOWN.pages` lists their known bugs.

For a hosting service, run `stet release --verify --target x86_64-linux-gnu` and then `stet deploy docker`, which adds a Dockerfile and out/backup. Ship everything in out/, and give it these settings. `stet doc DEPLOY BACKUPS` has the rest.
- HOST=0.0.0.0 serves other machines, and PORT is 8080 by default. HOSTS lists the names that people call it by, separated by commas, such as notes.example.com or a router's nas.lan or nas.fritz.box. The server refuses any other, apart from an address or a local name such as localhost.
- STET_BEHIND_PROXY=https says that a proxy in front of it handles TLS. With no proxy, as on a local network, set it to `none`. Passwords and cookies then travel unencrypted.
- DATA is the folder that it saves in, which has to be on a disk that lasts. After the first start, set DATA_THERE=1, so that it won't start empty if that disk is missing. Back it up with `out/backup --from FOLDER --to NEW_FOLDER`, and never with cp.
- ADMIN_EMAIL and ADMIN_PASSWORD add an admin. Use an address that's yours, since its mail can reset the password. If no admin can sign in, a new address adds another.
- SMTP is the mail relay's HOST:PORT, and SMTP_LOGIN is user:password@HOST if it needs a login. MAIL_FROM is the sender's address, and SITE_URL is where a mail's links lead.

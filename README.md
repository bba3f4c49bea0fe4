# Nobody Misses Kickoff

This is a convoy board for a supporters' club's away games. An organizer lists the stops and sends the club a link. Drivers check in along the road with their passengers and empty seats. If a car breaks down, the board asks the cars that haven't passed it for seats, nearest first, and everyone sees who still needs a ride.

The board updates while it's open. It sends no notifications and doesn't use GPS, so it has a button to call each driver who gave a number.

## A first rescue
You need Stet, and Node 22.15 or later. Start the server in this folder. The two settings add the first admin, who can plan trips and make others organizers.

    ADMIN_EMAIL=you@example.com ADMIN_PASSWORD=choose-a-password stet run

1. Open http://127.0.0.1:8080, and sign in with that address and password. The board calls you Admin.
2. Press "Plan a trip". The opponent is Carlisle United, the convoy sets off tomorrow at 09:30, and kickoff is tomorrow at 13:00. The meeting point is Club car park, stop 1 is Keele, and the ground is Brunton Park. Press "Create the board", and copy the link that it shows.
3. Open that link in a private window, to be a second driver. Press "Create an account", fill it in as Eve at eve@example.com, and press "Join". The server prints her code in your terminal. Enter it, press "Join" again, and then press "Join this trip".
4. As Eve, press "I'm driving", enter Blue Golf as the car, and press "Add my car". She has 3 empty seats. Press "Check in", which puts her at Club car park.
5. As Admin, open "Board", and add a Red Fiesta in the same way, with 1 passenger. Press "Report a breakdown", which offers 2 waiting, choose "at Keele", and press "Find us seats". A card says "2 still need a ride", and lists Eve as "Asked for 2".
6. As Eve, press "Pick up 2". The card says "2 waiting for pickup", and nobody counts as rescued yet.
7. As Eve, press "They're aboard", and then "Confirm 2 aboard".

In both windows, the card now says "Nobody is waiting" and "2 with Eve". "Need a ride" and "Pickup coming" are 0, "Rescued" is 2, and "Free seats" is 1. The log's newest line is "Eve has 2 of Admin's group aboard."

## The board's words
- A **group** is the fans of one car that has broken down. Its card lists the cars that could help.
- A **promise** is the seats that a driver has accepted to give a group, until those fans are confirmed aboard.
- A car is **quiet** when nothing has been heard from it for well over the drive to its next stop.
- A car has **probably passed** a group when its last stop was theirs, or the one just before them, and it should have reached them a while ago. That's a guess, which its driver can correct with "Still coming".
- A **backup** is a car that's listed for a group but asked for no seats, for instance because it's quiet or has probably passed. Its driver may still accept.
- A trip is **over** 12 hours after kickoff. Its board can then be read, but not changed.

NOTES.md has the exact rules.

## Limits that could mislead a rescue
When in doubt, ring the driver.
- **The times are guesses.** They come from a car's last check-in, pickup or repair and the plan's driving times, so traffic or a long rest makes them wrong.
- **The group that reported first is served first,** even if it takes the only car that can reach a second group, which is then told to find a taxi. Drivers can mend that by accepting fans that they weren't asked for.
- **A lower number is taken on trust.** Whoever lowers a group's number is asked whether any of those fans left in a promised car. After a wrong "No", confirming that pickup takes them off again, and the board shows too few at the roadside.
- **Minutes don't decide whether a car is beyond a group on the same stretch of road.** A car that's a few minutes past them may still be asked, and its promise stays under "Pickup coming", marked overdue.
- **A car that hasn't set off is asked, and has no times.** So the card may give no advice about a taxi, though that car would miss kickoff.
- **A pickup or a repair puts a car where the group is now saved,** even if that was a mistake or the screen showed an earlier place. Groups further back then aren't offered its seats. Taking the car off the board and adding it again mends that.
- **A board in a background tab doesn't update,** so its title gives no warning of a breakdown until it's shown.
- **Names aren't checked, and follow a renaming.** "Entered by" and "Not being asked again" show a person's present name, even after they're removed from the trip, so don't trust a message or a number there.
- **A name in Arabic or Hebrew can scramble the number beside it,** as in "45m back" or "3 still need a ride".
- **A pasted phone number with a no-break space is refused,** though it looks right. Type it in, since a driver who leaves it blank can't be rung.
- **Two organizers' edits of the route are merged.** If one replaces the ground while the other adds a stop, that stop may end up as the ground, so check the order before saving again.
- **On Cars, an organizer's dialog for a car that was taken off opens again by itself** when that car is added back. Close it, or its "Check in" may put the car where it isn't.

## What's proved
`stet prove` shows these for any convoy, and any one call that doesn't panic. "Beyond" goes by stops and the stretches of road between them, and not by minutes.

- **Who is listed.** A car is never listed for a group if it has checked in beyond them, or its latest pickup or repair was beyond them. While they need a ride, every other running car with a free seat is listed, unless it can't help, or it left the board and hasn't checked in again. The nearest come first, by their last stop and then by when they should reach the group, but those that have probably passed come last.
- **Who is asked.** Groups are served in the order in which they reported, and each asks its cars in turn for as many of the remaining seats as it needs. No car is asked for more than it has free, or while it's quiet, or for a group that it has probably passed. Each backup is given the right reason.
- **Promises.** A car's promises never exceed its empty seats, and a group's never exceed the fans who are waiting. Nobody has a promise from a car that has broken down, left or gone beyond them. Otherwise a promise stands until it's confirmed or called off, or the group's car is moving again.
- **Rescues.** Only a confirmation adds to the rescued, and it moves just that many fans from the roadside to the car. While a group has promises, a lower number is refused unless it comes with the word that none of those fans left in a promised car.
- **Changes.** Each change to a convoy is accepted exactly when the rules allow it, and one that's refused changes nothing. Updating or ending a breakdown has to name the car's present one. A change of plan keeps in place each stop that a car has reached, and any next stop after a breakdown or a car on the road.
- **The board that the server sends.** It has every car and group once, with their true numbers, and its totals add up. Which cars are quiet, and the times for each promise and listed car, follow NOTES.md.
- **Phone numbers.** A new line's number in the log belongs to the driver whom the line is about, and a saved line never changes, short of deleting the trip. Once a trip is over, neither the board nor the log is sent with a driver's number.
- **Who may do what.** Only an organizer changes a plan, or who else is on a trip. Only its driver or an organizer changes a car or its breakdown, except by confirming a pickup. Only a car's driver promises its seats, and only the two drivers or an organizer confirm a pickup or call it off. Someone who isn't on a trip, and isn't an organizer, learns nothing by asking for its board, log, plan or travelers.

The proofs trust Stet's store for what it holds, and its sign-in for who is calling. They count seats and find a car's latest check-in, pickup or repair with the same small functions as the code does, and those are only tested.

## What's only tested
- All of the page is only tested, including its question about promised cars and its choice between two people's places.
- Tests show that each request makes the right change and saves it, by playing generated days on both the server and a bare convoy. A search also sends bad requests to the routes that save.
- The proofs are about one change at a time. Tests race several drivers against the real server, and lose its replies and crash it.
- Tests cover the order of cars or groups that tie, the arrival times on the road, which cars are marked overdue, and the words of the log, including that they hold no phone number.
- Tests cover accounts, roles and joining by a link, and that a screen which is out of date, or a change to a past trip, is refused.
- Tests look for leaks by the other routes, though not in how long a reply takes. The two that read a past trip's pages for phone numbers need `stet test --browser`, so the gate skips them.
- That no car or breakdown is beyond the end of the route is checked on every save.

Nothing proves who may clear a "Can't help" or a "Still coming", or the record that a car left the board.

Run the tests with `stet test`. A change has to pass the gate, which is `stet prove --thorough` and then `stet test --thorough --scripts`.

## The code
Start at src/convoy.stet, which has the rules of a rescue, and src/proposals.stet, which decides who is asked. The page is in site/, and share/ has the types that both sides use. AGENTS.md says where a change and its tests go.

The page uses Stet's data_table, sortable, dialog, menus, toasts, relative_time, avatar and icons. On the last day the header counts down by itself, since relative_time gives only one unit. It leaves out tabs, since a trip's sections have addresses of their own, combobox, since a phone's own picker is better for a few stops, and tooltips, since most people use it by touch.

## Putting it online
Stet's pages are experimental, and have been tried mostly in Chromium.

For a hosting service, run `stet release --verify --target x86_64-linux-gnu` and then `stet deploy docker`, which adds a Dockerfile and out/backup. Ship everything in out/, and give it these settings.
- HOST=0.0.0.0 serves other machines, and PORT is 8080 by default. HOSTS lists the names that people call it by, separated by commas, such as notes.example.com or a router's nas.lan or nas.fritz.box. The server refuses any other, apart from an address or a local name such as localhost.
- STET_BEHIND_PROXY=https says that a proxy in front of it handles TLS. With no proxy, as on a local network, set it to `none`. Passwords and cookies then travel unencrypted.
- DATA is the folder that it saves in, which has to be on a disk that lasts. After the first start, set DATA_THERE=1, so that it won't start empty if that disk is missing. Back it up with `out/backup --from FOLDER --to NEW_FOLDER`, and never with cp.
- ADMIN_EMAIL and ADMIN_PASSWORD add an admin. Use an address that's yours, since its mail can reset the password. If no admin can sign in, a new address adds another.
- SMTP is the mail relay's HOST:PORT, and SMTP_LOGIN is user:password@HOST if it needs a login. MAIL_FROM is the sender's address, and SITE_URL is where a mail's links lead.

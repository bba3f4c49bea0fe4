# Nobody Misses Kickoff

A convoy board for a supporters' club's away games. An organizer lists the stops and sends the club a link. Drivers check in along the road with their passengers and empty seats. If a car breaks down, the board proposes pickups from cars that haven't passed it, nearest first, and everyone sees who still needs a ride and which cars have gone quiet.

    ADMIN_EMAIL=you@example.com ADMIN_PASSWORD=choose-a-password stet run --watch

Open http://127.0.0.1:8081, sign in as that admin, and plan a trip. Others open the trip's link and make an account, with a code that's mailed to them. `stet run` prints that mail. The server also starts with no settings, but nobody can plan a trip until there's an admin. Admins make others organizers under People, and can demote or disable each other. It needs Node 22.15 or later.

The board updates while it's open. It sends no notifications and doesn't use GPS, so it has a button to call each driver who gave a number.

NOTES.md has the rules, and the questions that the brief left open.

## What's proved
`stet prove` shows these for every convoy, whatever has happened to it.
- A car that has checked in beyond a breakdown is never proposed for it. A check-in is kept unless it's taken back or the car leaves.
- Proposals go from the nearest stop back. They fit each car's free seats, never add up to more than is needed, and leave nobody over while a proposed car has room.
- A car's promises never exceed its empty seats, and a group's never exceed the fans who are waiting.
- Nobody has a promise from a car that has checked in beyond them, broken down or left.
- Only a confirmation adds to the rescued, and by no more than was promised. It takes just that many off the roadside and puts them in the car.

It also shows that only an organizer changes a trip's plan or who else is on it, and that only organizers and a trip's travelers get to read its saved convoy and log. Those two take the word of Stet's store for what it holds.

## What's only tested
- **Checked on every save, and tested:** who may act for a car, promise its seats or settle a pickup, and that stops in use keep their places.
- **Drivers who act together.** The proofs are about one change at a time. Tests race several drivers against the real server, and lose replies and crash it.
- Which of the cars that haven't passed count as able to help, the order of two from the same stop, quiet cars and arrival times.
- That each call changes the right car by the right number, the board's totals, and all of the page.

Run the tests with `stet test`. The gate is `stet prove --thorough` and `stet test --thorough --scripts`.

## The code
Start at src/convoy.stet, which has the rules of a rescue, and src/proposals.stet. src/state.stet is what's saved, and src/access.stet says who may do what. The page is in site/, and share/ has the types that both sides use.

The page uses Stet's data_table, sortable, dialog, menus, toasts, relative_time, avatar and icons. It leaves out tabs, since a trip's sections are links with addresses of their own. It leaves out combobox, since a phone's own picker is better for a few stops, and tooltips, since most people use it by touch.

## Putting it online
Stet's pages are experimental, and `stet doc KNOWN.pages` lists their known bugs.

For a hosting service, run `stet release --verify --target x86_64-linux-gnu` and then `stet deploy docker`, which adds a Dockerfile and out/backup. Ship everything in out/, and give it these settings. `stet doc DEPLOY BACKUPS` has the rest.
- HOST=0.0.0.0 serves other machines, and PORT is 8080 by default. HOSTS lists the names that people call it by, separated by commas, such as notes.example.com or a router's nas.lan or nas.fritz.box. The server refuses any other, apart from an address or a local name such as localhost.
- STET_BEHIND_PROXY=https says that a proxy in front of it handles TLS. With no proxy, as on a local network, set it to `none`. Passwords and cookies then travel unencrypted.
- DATA is the folder that it saves in, which has to be on a disk that lasts. After the first start, set DATA_THERE=1, so that it won't start empty if that disk is missing. Back it up with `out/backup --from FOLDER --to NEW_FOLDER`, and never with cp.
- ADMIN_EMAIL and ADMIN_PASSWORD add an admin. Use an address that's yours, since its mail can reset the password. If no admin can sign in, a new address adds another.
- SMTP is the mail relay's HOST:PORT, and SMTP_LOGIN is user:password@HOST if it needs a login. MAIL_FROM is the sender's address, and SITE_URL is where a mail's links lead.

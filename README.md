# Well Ties

A web app in which junior geothermal geologists tie the rock layers in one well to those in the next, and see where their picture departs from the team's.

1. A senior types or pastes two wells' layers, may add a survey of their elevations and the distance between them, ties them as they read them, and opens the exercise.
2. Each junior makes their own ties, and sees the cross section that those imply, with a table that measures each bed. They can flatten the section on a tie, and untie one together with all those below it. A clashing tie is refused, with its conflict named and marked.
3. The senior closes it. Seniors, admins and the juniors who answered then see the answers overlaid, how many juniors made each tie, and each person's differences from the senior's reading and from the team's picture.

A paste can't settle its own units. It's refused if a cell of its heading contains "ft", "feet", "foot" or "km", or if a depth has three figures after its point, as 1.200 does. Anything else is taken as meters.

To run an exercise for another intake, copy it. Newcomers can't see the original's results. But a copy starts with the original's reading, so a junior who answered the original knows the copy's reading.

## Starting it

    ADMIN_EMAIL=you@example.com ADMIN_PASSWORD=… stet run --watch

Open http://127.0.0.1:8081, sign in, and press "Add the sample". Anyone else who creates an account is a junior, and `stet run` prints the code that it would mail them. An admin can do all that a senior can, and makes seniors on the People screen. Admins can demote or disable each other. To let in only those who are invited, change share/joining.stet.

It needs Node 22.15 or later. `stet test` runs the tests, and `stet prove` the proofs. NOTES.md has the rules. To read the code, begin with share/ties.stet, src/state.stet and src/access.stet, and for the measurements, site/src/beds.stet.

## What's proved
The proofs are about what the server saves and sends, and about the functions from which the page gets its figures. That the page sends what was pressed, gives those functions the right ties, and puts their answers into the right words and pictures, is only tested.

**Ties**
- Someone who may answer has a tie saved exactly when both layers exist, the wells haven't been edited since they saw them, and it wouldn't give a layer a second tie or cross another. No other tie changes, apart from any that they asked to replace.
- A refused tie changes nothing, and the refusal of a clash names every tie in its way. That it blames no other is only tested.
- Untying removes all the ties that it's asked to and no other, or else is refused and changes nothing. It passes over any that have gone. For someone who may answer, it's refused exactly when the wells have been edited since they saw them, or it would take the last tie from an open exercise's reading.
- The ties "below" a tie are just the deeper ones in that answer, and are the same from either well. That the ties which go are the ones that the question named is only tested.
- Tying and untying keep the reasoning, and take back the hand-in if a tie has changed.
- Editing a draft's wells keeps each of the senior's ties on the same two layers, and drops one only if it has lost a layer. So changing just the survey drops none. That the form keeps track of which layer is which, and warns of the ties that it will drop, is only tested.

**Who may do what**
- Nobody changes another person's answer, or any answer after the close. Only juniors answer, and only while the exercise is open, apart from its senior's own reading.
- Only a senior or an admin sets an exercise. Only its senior changes it, except that an admin can close it. Its wells and their survey don't change while it's open, and it never changes once it's closed.
- An exercise can't be opened until its reading has a tie, and can't lose the last one while it's open. One that an earlier release saved may already have none.
- From an up-to-date screen, its senior can make an open exercise a draft again exactly when nobody else has anything saved in it. Nothing else makes one that has such work a draft.

**Secrets**
- An answer is sent only to its owner and the exercise's senior. Once the exercise has closed, it's also sent to other seniors, admins and the juniors who made a tie in it or handed in.
- For anyone else, that answer's ties, reasoning and hand-in, and whether it exists, make no difference to a reply or a refusal. Nor does another senior's draft.
- That's proved, one call at a time, of listing and reading exercises and their results, and of every change to an existing exercise or an answer. That the other calls give nothing away is only tested, and a new call isn't covered until it's added to src/secrecy.stet.
- Two things can still give something away. How long a reply takes might show that something was saved. And a copy starts with its original's reading, so whoever may see the results of one can tell the other's reading, even while that one is open.

**Results**
- An exercise's results have every junior's answer that has a tie or was handed in, and no other. Each is there once, as it was saved, under the name that its author has now. The senior's reading isn't among them.
- Each tie that anyone made is listed once, with the number of those answers that have it. The team's picture is just the ties that more than half have, and those never clash. The number that left a layer untied is right too.
- The layers that the team is *split* on are just those where no one choice, whether a tie or leaving it untied, has more than half of those answers, if there are any. They're listed once each, A's and then B's, from the top down. So once anyone has answered, a layer that the team's picture leaves untied is either split, or was left untied by more than half.
- A list of differences has just the ties that are in one answer and not the other. It names each layer of well A at most once, and says truly what both answers did with it.

**Beds, and how the wells hang**

A contact is *unseen* if it's the top or the bottom of a log, or borders "No returns".
- A bed's top is its wellhead's elevation less its depth. Its offset is the difference between its two tops, and points to the lower one. Its thicknesses and their change are those in the logs. The dip's angle is only tested.
- Each of those is given exactly when the contacts that it needs are seen, and for a top or an offset, when there's a survey. A thickness is otherwise "at least", except that a "No returns" layer is given none at all. Moving an unseen contact changes nothing but an "at least".
- A tie can be flattened on exactly when both of its tops are seen, and that puts them at zero in both wells. Otherwise each well hangs from its wellhead's elevation, or from zero without a survey.
- However the wells are hung, every layer keeps its thickness in meters, a well's layers stay in order, and both wells fit in the picture. What's drawn between the wells is only tested.

All of these take each person's role as given. That only an admin can make someone a senior or an admin is only tested. The proofs also take Stet's store and sign-in on trust, and say nothing of a call that panics. Some rely on each answer being saved under its owner's id. Every change is proved to keep that so, and it's checked of the rows that another release saved.

## What's checked as it runs
- On every save, that each saved tie joins two layers that exist.
- Whenever ties or wells are read from a call, that the ties don't clash and each layer ends deeper than it begins. Those two tests are proved to be right.
- Whenever a survey is read from a call, that it's whole or blank, and within its limits.

## What's only tested
- That visitors see no exercise, and what a copy of an exercise holds.
- The senior's line of who has handed in, the overlay's totals, and "made 2 of the senior's 3 ties".
- The cross section, pasting from a spreadsheet, and what the screens show. Page tests read back the figures, lists and shapes.
- That no two layers overlap between the wells, on generated wells that are hung in each way, and that the top that's flattened on is drawn level all the way across.
- That tables and flattening show nobody a hidden tie. They make no call of their own, and use only what the screen was already sent.
- Secrecy through the whole server. src/access.tests plays scenes with and without a junior's tie, reasoning and hand-in, a change to the reading, and a draft, and compares all that outsiders are sent. After the close, it does so for juniors who didn't answer.
- Answering through the whole server, which src/model.tests compares with a plain model.
- That the page saves every tie, untie, hand-in, taking back and reasoning in the order that they were pressed, on a slow line too, or else says that it couldn't. That it shows each refused tie in its turn, clear of the row that was just pressed.
- Stale screens, calls that race, lost replies, crashes and restarts.

## The cross section
With a survey, the wells hang by elevation. Without one, both hang from the same zero, so a difference in their ground levels isn't shown. Flattening slides them until one tie's tops are level. Tied layers meet as one bed. An untied layer pinches out halfway, and the beds around it close over it. The top that's flattened on stays straight, so a wedge above it rests on it, and only the upper bed bends. If both wells have untied layers between the same two beds, the space between their wedges is left blank, since the answer doesn't say how they meet. The team's picture draws a layer that the team is split on as untied, and a line above it names those.

The picture and the table of beds have these limits:
- The wells are taken as vertical.
- A dip is only the dip along the line between the wells.
- A fault's throw shows as dip.
- The picture's width isn't to scale, so read a dip from the table and not from the drawing.

## Stet's parts
It uses the look, extra/data_table, icons, avatar, and the dialog, menus, tabs, toasts, tooltips and relative_time widgets. It leaves these:
- extra/data_table's grid, for entering layers. That edits rows that are valid already, and a log is checked and saved whole, from rows that start blank. Its clipboard reader is used for pasting.
- extra/sortable, since the layers' depths decide their order.
- extra/zoomable and extra/panes. The figure has to stay lined up with the logs, in which even the thinnest layer has a full row.
- extra/undo, since each tie is saved at once, and can be untied with a click.
- The menus and combobox widgets, for choosing a tie to flatten on. The choices are short codes with no markup, which the browser's own select suits.
- The tabs widget for moving between an exercise's screens, which have addresses and so use links.

## Putting it online
Stet's pages are experimental.

For a hosting service, run `stet release --verify --target x86_64-linux-gnu` and then `stet deploy docker`, which adds a Dockerfile and out/backup. Ship everything in out/, and give it these settings. `stet doc DEPLOY BACKUPS` has the rest.
- HOST=0.0.0.0 serves other machines, and PORT is 8080 by default. HOSTS lists the names that people call it by, separated by commas, such as notes.example.com or a router's nas.lan or nas.fritz.box. The server refuses any other, apart from an address or a local name such as localhost.
- STET_BEHIND_PROXY=https says that a proxy in front of it handles TLS. With no proxy, as on a local network, set it to `none`. Passwords and cookies then travel unencrypted.
- DATA is the folder that it saves in, which has to be on a disk that lasts. After the first start, set DATA_THERE=1, so that it won't start empty if that disk is missing. Back it up with `out/backup --from FOLDER --to NEW_FOLDER`, and never with cp.
- ADMIN_EMAIL and ADMIN_PASSWORD add an admin. Use an address that's yours, since its mail can reset the password. If no admin can sign in, a new address adds another.
- SMTP is the mail relay's HOST:PORT, and SMTP_LOGIN is user:password@HOST if it needs a login. MAIL_FROM is the sender's address, and SITE_URL is where a mail's links lead.

# Well Ties

Well Ties is a web app for training junior geothermal geologists. A senior enters the rock layers that were found in two neighboring wells. Each junior decides which layers are the same bed of rock and *ties* them together, and the app draws the cross section that follows. When the senior closes the exercise, the juniors see where their pictures depart from the team's, and from the senior's own answer, which is called the *reading*.

## Try it
You need Stet, and Node 22.15 or later. Run this in the project's folder, and wait until it prints "Open http://127.0.0.1:8081".

    ADMIN_EMAIL=admin@example.com ADMIN_PASSWORD=kettle-flat-trial stet run --watch

1. **Open the sample as its senior.** Go to http://127.0.0.1:8081, and sign in as `admin@example.com` with the password `kettle-flat-trial`. Press "Add the sample", which comes with a reading of seven ties. Then press "Open to juniors" and "Open it".
2. **Join as a junior.** Go to the same address in a private window, and press "Create an account". Enter the email `ann@example.com`, the name `Ann` and the password `rhyolite-dome-trial`, and press "Join". The terminal prints a code under "Your code to join". Enter that, and press "Join" again.
3. **Tie some layers.** Open "Kettle Flat: across the rhyolite dome". The layers are called A1, A2… and B1, B2…, from the top of each well. Press A2 and then B2 to tie them. Tie A3 to B3, and A7 to B7, in the same way.
4. **Try a tie that clashes.** Press A6 and then B8. The app says "A6 can't be tied to B8. It would cross A7–B7, and ties never cross." Press "Keep my ties", and then "Hand in".
5. **Close the exercise.** In the senior's window, press "Close the exercise" and "Close it".
6. **Read the differences.** In Ann's window, press "Differences". Her card says "Made 2 of the senior's 7 ties, and 1 other", and lists five layers. Under A7 it says "Tied to B7 (ignimbrite, 560–660 m). The senior ties it to B9 (ignimbrite, 690–960 m)." Press her name to see the two cross sections side by side, or "Overlay" to see how many juniors made each tie.

Press Ctrl+C to stop the app. It keeps what you entered in the folder data/, so delete that to start afresh.

## Running your own exercise
Whoever creates an account is a junior. An admin makes seniors on the People screen, and can do all that a senior can. Admins can also demote or disable each other. To let in only those who are invited, change share/joining.stet.

A senior presses "New exercise", and types each well's layers or pastes them from a spreadsheet. A stretch with no samples is entered as a layer of "No returns". The senior may add a *survey*, which gives both wellheads' elevations and the distance between them. They then tie the layers as they read them, and open the exercise.

Each tie is saved as it's made, and a table measures the bed that it makes. A layer that dies out is left untied. After the close, the results go to seniors, admins and the juniors who answered. To run an exercise for another intake, its senior copies it to a new draft, which has its wells, survey and reading, and no answers.

### Reading a cross section
With a survey, the wells hang by elevation. Without one, both hang from the same zero. "Flatten on" slides them until one tie's tops are level.

Tied layers meet as one bed. An untied layer pinches out halfway, and the beds around it close over it. The top that's flattened on stays straight, so a wedge above it rests on it, and only the upper bed bends. If both wells have untied layers between the same two beds, the space between their wedges is left blank, since the answer doesn't say how they meet.

The *team's picture* has the ties that more than half of the juniors made. It draws a layer that the team is split on as untied, and a line above it names those layers.

## Limits
**Who sees what, and whose answer counts**
- **A copy starts with its original's reading.** So whoever may see the results of one can tell the other's reading, even while that one is open. Neither copying nor closing warns the senior.
- **An empty hand-in counts as an answer.** Anyone who joins can hand in nothing, and then sees every name and answer at the close. Such an answer also weighs against every tie in the team's picture, and the senior can't leave it out.
- **Names needn't differ, and anyone can change theirs,** even after the close. The results show each person's name as it is now, so two answers can have the same one, with nothing to tell the senior whose is which.
- Any senior can enable a junior whom an admin has disabled.
- If a senior leaves, an admin can close their exercises, but nobody can copy them.
- How long a reply takes might show that someone has saved something.

**Entering the wells**
- A well has 1 to 40 layers. Depths are from 0 to 15,000 m, elevations from −500 to 6,000 m, and the distance from 1 to 50,000 m, all to a tenth of a meter.
- **A pasted rock that isn't on the app's list becomes "Other rock",** and its name goes in the description. That includes "Lost circulation", "No return" and a blank. Its contacts then count as seen, so the beds beside it get firm figures that "No returns" wouldn't give them.
- A paste's columns are always read as from, to, rock and description, whatever its heading says. If the third is a thickness, every layer becomes "Other rock".
- A paste can't settle its own units. It's refused if a cell of its heading contains "ft", "feet", "foot" or "km", or if a depth has exactly three figures after its point, as 1.200 does. Anything else is taken as meters.
- **Removing a layer gives its depths to the one below, with no warning.** If you remove A4 from the sample, the tuff keeps its tie, but goes from 85 m thick to 240 m, and its dip from 4.4° to 14.5°.
- Adding or removing a layer renumbers those below it, but a code such as A7 in the brief or the reasoning stays as it was typed.

**Pictures and measurements**
- **The cross section can't be seen in a dark high-contrast theme,** and nor can the picked layer's name or the chosen tab's. The ties' labels and the tables can still be read.
- With many ties on a phone, their labels hide much of the section and one another. One tap on a label unties its tie, with no question.
- The wells are taken as vertical. A dip is only the dip along the line between them, and a fault's throw shows as dip.
- The picture's width isn't to scale, so read a dip from the table and not from the drawing.
- Without a survey, a difference in the wells' ground levels isn't shown.

**Unsaved work and other tabs**
- A senior isn't warned if they close an exercise while their own reasoning is unsaved. The text is quoted afterward, but can never be saved.
- If you change saved reasoning and follow a link without saving, the field has the old text when you come back. The new text is only quoted in a notice.
- Untying a tie and those below it removes each tie that its question named, even one that another tab has untied and made again since.

## What's proved, in short
A proof covers every input, while a test covers only the ones that it tries. These things are proved:
- A new tie is refused if it would give a layer a second tie or cross another, and the refusal names every tie in its way.
- Nobody changes another person's answer, and no answer changes after the close.
- The calls that read or change an exercise send an answer only to its owner and its senior, until the close. They then also send it to other seniors, admins and the juniors who answered. That doesn't cover a copy's reading, or how long a reply takes.
- From the answers and the logs that they're given, the page's functions work out correctly how many juniors made each tie, the team's picture, the split layers, the differences, and each bed's tops, offset and thicknesses.

What the screens do is only tested. That covers sending what was pressed, giving those functions the right ties, and putting their answers into words and pictures. The dip's angle, pasting and who can give someone a role are only tested too. The proofs take Stet's store and sign-in on trust.

## What's proved, in detail
**Ties**
- Someone who may answer has a tie saved exactly when both layers exist, the wells haven't been edited since they saw them, and it wouldn't give a layer a second tie or cross another. No other tie changes, apart from any that they asked to replace.
- A refused tie changes nothing, and the refusal of a clash names every tie in its way. That it blames no other is only tested.
- Untying removes all the ties that it's asked to and no other, or else is refused and changes nothing. It passes over any that have gone. For someone who may answer, it's refused exactly when the wells have been edited since they saw them, or it would take the last tie from an open exercise's reading.
- The ties "below" a tie are just the deeper ones in that answer, and are the same from either well. That the ties which go are the ones that the question named is only tested.
- Tying and untying keep the reasoning, and take back the hand-in if a tie has changed.
- Editing a draft's wells keeps each of the senior's ties on the same two layers, and drops one only if it has lost a layer. So changing just the survey drops none. That the form keeps track of which layer is which, and warns of the ties that it will drop, is only tested.

**Who may do what**
- Nobody changes another person's answer, or any answer after the close. Only juniors answer, and only while the exercise is open, apart from its senior's own reading.
- Only a senior or an admin sets an exercise. Only its senior changes it, except that an admin can close it. Its wells and their survey don't change while it's open, and it never changes once it's closed.
- An exercise can't be opened until its reading has a tie, and can't lose the last one while it's open. One that an earlier release saved may already have none.
- From an up-to-date screen, its senior can make an open exercise a draft again exactly when nobody else has anything saved in it. Nothing else makes one that has such work a draft.

**Secrets**
- An answer is sent only to its owner and the exercise's senior. Once the exercise has closed, it's also sent to other seniors, admins and the juniors who made a tie in it or handed in.
- For anyone else, that answer's ties, reasoning and hand-in, and whether it exists, make no difference to a reply or a refusal. Nor does another senior's draft.
- That's proved, one call at a time, of listing and reading exercises and their results, and of every change to an existing exercise or an answer. That the other calls give nothing away is only tested, and a new call isn't covered until it's added to src/secrecy.stet.

**Results**
- An exercise's results have every junior's answer that has a tie or was handed in, and no other. Each is there once, as it was saved, under the name that its author has now. The senior's reading isn't among them.
- Each tie that anyone made is listed once, with the number of those answers that have it. The team's picture is just the ties that more than half have, and those never clash. The number that left a layer untied is right too.
- The layers that the team is *split* on are just those where no one choice, whether a tie or leaving it untied, has more than half of those answers, if there are any. They're listed once each, A's and then B's, from the top down. So once anyone has answered, a layer that the team's picture leaves untied is either split, or was left untied by more than half.
- A list of differences has just the ties that are in one answer and not the other. It names each layer of well A at most once, and says truly what both answers did with it.

**Beds, and how the wells hang**

A contact is *unseen* if it's the top or the bottom of a log, or borders "No returns".
- A bed's top is its wellhead's elevation less its depth. Its offset is the difference between its two tops, and points to the lower one. Its thicknesses and their change are those in the logs. The dip's angle is only tested.
- Each of those is given exactly when the contacts that it needs are seen, and for a top or an offset, when there's a survey. A thickness is otherwise "at least", except that a "No returns" layer is given none at all. Moving an unseen contact changes nothing but an "at least".
- A tie can be flattened on exactly when both of its tops are seen, and that puts them at zero in both wells. Otherwise each well hangs from its wellhead's elevation, or from zero without a survey.
- However the wells are hung, every layer keeps its thickness in meters, a well's layers stay in order, and both wells fit in the picture. What's drawn between the wells is only tested.

All of these take each person's role as given. That only an admin can make someone a senior or an admin is only tested. The proofs also take Stet's store and sign-in on trust, and say nothing of a call that panics. Some rely on each answer being saved under its owner's id. Every change is proved to keep that so, and it's checked of the rows that another release saved.

## What's checked as it runs
- Every save checks that each saved tie joins two layers that exist.
- Whenever ties or wells are read from a call, the app checks that the ties don't clash and that each layer ends deeper than it begins. Those two tests are proved to be right.
- Whenever a survey is read from a call, the app checks that it's whole or blank, and within its limits.

## What's only tested
- Tests check that visitors see no exercise, and what a copy of an exercise holds.
- Page tests read back the figures, lists and shapes that the screens show. Those include the cross section, the senior's line of who has handed in, the overlay's totals, and "Made 2 of the senior's 7 ties". One follows the example above from the sign-in onward.
- Pasting from a spreadsheet is tested on written and generated sheets.
- On generated wells that are hung in each way, tests check that no two layers overlap between the wells, and that the top that's flattened on is drawn level all the way across.
- A test checks that tables and flattening show nobody a hidden tie. They make no call of their own, and use only what the screen was already sent.
- src/access.tests checks secrecy through the whole server. It plays scenes with and without a junior's tie, reasoning and hand-in, a change to the reading, and a draft, and compares all that outsiders are sent. After the close, it does so for juniors who didn't answer.
- src/model.tests compares answering, through the whole server, with a plain model.
- Tests on slow and broken lines check that the page saves every tie, untie, hand-in, taking back and reasoning in the order that they were pressed, or else says that it couldn't. Others check that it shows each refused tie in its turn, clear of the row that was just pressed.
- Simulations try stale screens, calls that race, lost replies, crashes and restarts.

## Working on the code
`stet test` runs the tests, and `stet prove` runs the proofs. NOTES.md has the rules, and AGENTS.md says where things go. To read the code, begin with share/ties.stet, src/state.stet and src/access.stet, and for the measurements, site/src/beds.stet.

### Stet's parts
The page uses the look, extra/data_table, icons, avatar, and the dialog, menus, tabs, toasts, tooltips and relative_time widgets. It leaves these:
- extra/data_table's grid, for entering layers. That edits rows that are valid already, and a log is checked and saved whole, from rows that start blank. Its clipboard reader is used for pasting.
- extra/sortable, since the layers' depths decide their order.
- extra/zoomable and extra/panes. The figure has to stay lined up with the logs, in which even the thinnest layer has a full row.
- extra/undo, since each tie is saved at once, and can be untied with a click.
- The menus and combobox widgets, for choosing a tie to flatten on. The choices are short codes with no markup, which the browser's own select suits.
- The tabs widget for moving between an exercise's screens, which have addresses and so use links.

## Putting it online
Stet's pages are experimental.

For a hosting service, run `stet release --verify --target x86_64-linux-gnu` and then `stet deploy docker`, which adds a Dockerfile and out/backup. Ship everything in out/, and give it these settings. `stet doc DEPLOY BACKUPS` has the rest.
- HOST=0.0.0.0 serves other machines, and PORT is 8080 by default. HOSTS lists the names that people call it by, separated by commas, such as notes.example.com or a router's nas.lan or nas.fritz.box. The server refuses any other, apart from an address or a local name such as localhost.
- STET_BEHIND_PROXY=https says that a proxy in front of it handles TLS. With no proxy, as on a local network, set it to `none`. Passwords and cookies then travel unencrypted.
- DATA is the folder that it saves in, which has to be on a disk that lasts. After the first start, set DATA_THERE=1, so that it won't start empty if that disk is missing. Back it up with `out/backup --from FOLDER --to NEW_FOLDER`, and never with cp.
- ADMIN_EMAIL and ADMIN_PASSWORD add an admin. Use an address that's yours, since its mail can reset the password. If no admin can sign in, a new address adds another.
- SMTP is the mail relay's HOST:PORT, and SMTP_LOGIN is user:password@HOST if it needs a login. MAIL_FROM is the sender's address, and SITE_URL is where a mail's links lead.

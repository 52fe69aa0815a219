# Reviews

## 2027-01-09, at 1f7f94f
I read the spec, the ticket, the server and the exercise screens, and tried the app in scenes and as the built server in Chromium.
- Two wells of 40 layers, with 24 juniors sending some 2,400 ties, eight at a time, and then a kill and a restart. Each acceptance and refusal, the saved answers and the overlay's counts agreed with a model of my own.
- Untying downward against a second tab and Back, at 390 and 320 wide, and with 40 ties. Double clicks on rows, labels and both offers. Flattened sections on the board and in a comparison.
- A visitor, a junior asking for results early, invitations that meet an existing account, and whether a junior's tab hears anything when another junior ties. It doesn't.
- A lost reply, a slow line, a long outage, unsaved typing at the close and at a withdrawal, two tabs editing the wells, numbers in English and German, and some 30 odd pastes.

I found no leak, and no wrong tie, count or measurement. I didn't start it on an earlier release's data.

### Bugs
**1. A log that's headed in feet can be saved as meters, with no warning.**
- Input: edit a draft, press "Paste from a spreadsheet" for well A, paste these tab-separated rows, and save.

      FromFt	ToFt	Rock
      0	450	Tuff
      450	3000	Basalt

- Right answer: the paste is refused, as it is under `From (ft)` and `To (ft)`. NOTES.md says "A heading that says feet is refused."
- What it did: it dropped the heading, and saved layers of "0–450 m" and "450–3000 m". So every depth and thickness in that well is 3.28 times too large, and its elevations and dips are wrong too.
- The same happens under `TopFeet` and `BaseFeet`, `Top (MDft)` and `Base (MDft)`, `From (foot)` and `To (foot)`, and under `From`, `To`, `Rock`, `Notes (depths in feet)`.

**2. On a slow line, a press of "Hand in" can be dropped, and nothing says so.**
- Input: with a second or two of delay on the line, a junior types their reasoning, presses "Save reasoning", and presses "Hand in" before the reply has come.
- Right answer: they're handed in. NOTES.md says "On a slow line, ties, unties and the hand-in are saved in the order that they were pressed."
- What it did: it said "Your reasoning is saved.", and never sent the hand-in. The senior read "0 handed in". The only signs are that the form is dimmed while it waits, and that it still offers "Hand in" afterward. A junior who meant to hand in an answer with no ties wasn't counted, and after the close read "Only those who answered this exercise can see its results."
- Likewise, "Hand in", a tie and "Hand in" again, during an outage of three seconds, ended not handed in. src/slow_line.tests skips that order of presses.

### For the owner to decide
README.md or NOTES.md allows each of the first five. I tried them all, and each could hurt someone.
1. **A copy's reading can be read while the copy is open.** Copy an open exercise, open the copy, and close the original. Whoever answered the original is then sent the same reading. The app itself suggests a copy when wells need mending after a junior has begun, and closing is then the only way to retire the original. Neither step warns the senior.
2. **Anyone who joins can hand in nothing, and be counted.** They then see every name and answer at the close. They also weigh against every tie: one junior's six ties and one such account left the team's picture empty. The senior can't leave an answer out.
3. **A junior can take another's name after the close.** The differences then listed two answers by "ann", with no way for the senior to tell whose was which.
4. **Codes in the reasoning go stale unannounced.** Remove A4 from the sample, and its reasoning still "ties A7 to B9", though A7 is now the untied andesite. The form warns of nothing.
5. **A named tie that's untied and made again while the question shows still goes.** The ticket can be read as saying that it stays, since it has "been made since".
6. **A pasted "Lost circulation" or "No return", or a blank rock, becomes "Other rock".** Its contacts then count as seen. A tuff below "Lost circulation" got a firm top, thickness and dip of 18.5°, where "No returns" gives "not known" and "at least".
7. **With 40 ties at 390 wide, the labels hide much of the section and one another.** Each unties its tie at one tap, with no question.

## 2027-01-09, a second review, at d9e4aa5
The code is as it was for the review above, so its two bugs stand. I looked where it didn't, with the built server and Chromium.
- Upgrades from the data of 5ceeb2a and 2f9591a, after a kill, with old tabs still open and an edit half typed. Everything was kept. Going back to either release is refused.
- A store that's cut short, emptied, missing, reached through a link, or in use by a second server. The linked one loads, and the rest are refused.
- Two admins demoting each other at once, a new ADMIN_EMAIL, and two juniors sharing a browser, through a sign-out, Back and an ended session.
- 80 juniors on 40-layer wells with the longest descriptions and reasoning. All 589 rows of "Who made each tie" matched my own counts, sorted and across its pages. The overlay loaded in 0.8 s, the differences in 2.5 s, and a list of 200 such exercises in about 5 s.
- Tying by keyboard and by quick taps, double clicks on the figure and in the forms, jumps through history, and reloading or leaving while ties wait on a slow line.
- Unsaved reasoning and edits across links and reloads, numbers in eight locales, 15 more pastes, dark mode, high contrast, print styles and a phone on its side.

I found no leak, no lost data, and no wrong tie or count. I didn't try out/backup, since `stet deploy docker` needs a tool that wasn't installed.

### Bugs
**1. In a dark high-contrast theme, the cross section can't be seen.** It's a small one, since no saved answer or figure is wrong.
- Input: in Chromium, emulate `forced-colors: active` and `prefers-color-scheme: dark`, as Windows' dark contrast themes set them. Open the sample as a junior, tie A1–B1, A3–B3 and A7–B9, and pick A5.
- Right answer: the beds, wedges and ties show. SPEC.md says "The app draws the cross section that each answer implies."
- What it did: every rock was black, and the contacts and tie lines were dark brown on black, so the space between the wells looked empty but for the labels. The picked row's code and rock were black on dark gray. In a comparison, both sections' beds were lost in the same way, and so was the name on the chosen tab.

### For the owner to decide
I saw each of these. NOTES.md allows the first two, and the last.
1. **A bed that's tied to "No returns" gets that whole stretch as its least thickness.** A 10 m tuff that was tied to "No returns" at 100–600 m read "10" and "at least 500". The log shows no tuff there, so 500 m is the most that it could be, and not the least.
2. **The team's picture says that a layer dies out, though nobody thinks so.** With one junior on A7–B7 and the other on A7–B9, a comparison read "The team's picture leaves it untied." With four on each, A7 was drawn pinching out. Nothing tells a split vote from an agreed pinch-out.
3. **Removing a layer gives its depths to the one below, with no warning.** Remove A4 from the sample, and the tuff keeps its tie, but goes from 85 m thick to 240 m, and its dip from 4.4° to 14.5°. The only sign in the form is its changed "From".
4. **A senior can close an exercise over their own unsaved reasoning.** The question doesn't mention it. The text is quoted afterward, but can never be saved, and the results keep the old reasoning.
5. **Unsaved changes to saved reasoning aren't put back after a link.** Change it, press "Overlay" or "Exercises", and come back. The field has the old text, and the new is only quoted, under "This page has changed". A reload does put it back.
6. **A paste takes no notice of its heading, apart from feet.** Under `From (km)` and `To (km)`, 0.4 and 2.1 were saved as meters. Under `From`, `To`, `Thickness`, `Rock`, every layer became "Other rock", even a "No returns". A pasted `1.200` is also saved as 1.2 m, though the form refuses that figure when it's typed.
7. **Any senior can enable a junior whom an admin has disabled.**
8. **Once a senior has left, nobody can run their exercises again.** An admin can close one, but is refused a copy, so the wells and the reading have to be entered afresh.

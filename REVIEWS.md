# Reviews

## 2027-01-09, at 1f7f94f
I read the spec, the ticket, the server and the exercise screens, and tried the app in scenes and as the built server in Chromium.
- Two wells of 40 layers, with 24 juniors sending some 2,400 ties, eight at a time, and then a kill and a restart. Each acceptance and refusal, the saved answers and the overlay's counts agreed with a model of my own.
- Untying downward against a second tab and Back, at 390 and 320 wide, and with 40 ties. Double clicks on rows, labels and both offers. Flattened sections on the board and in a comparison.
- A visitor, a junior asking for results early, invitations that meet an existing account, and whether a junior's tab hears anything when another junior ties. It doesn't.
- A lost reply, a slow line, a long outage, unsaved typing at the close and at a withdrawal, two tabs editing the wells, numbers in English and German, and some 30 odd pastes.

I found no leak, and no wrong tie, count or measurement. I didn't start it on an earlier release's data.

### Bugs
**1. A log that's headed in feet can be saved as meters, with no warning.**
- Input: edit a draft, press "Paste from a spreadsheet" for well A, paste these tab-separated rows, and save.

      FromFt	ToFt	Rock
      0	450	Tuff
      450	3000	Basalt

- Right answer: the paste is refused, as it is under `From (ft)` and `To (ft)`. NOTES.md says "A heading that says feet is refused."
- What it did: it dropped the heading, and saved layers of "0–450 m" and "450–3000 m". So every depth and thickness in that well is 3.28 times too large, and its elevations and dips are wrong too.
- The same happens under `TopFeet` and `BaseFeet`, `Top (MDft)` and `Base (MDft)`, `From (foot)` and `To (foot)`, and under `From`, `To`, `Rock`, `Notes (depths in feet)`.

**2. On a slow line, a press of "Hand in" can be dropped, and nothing says so.**
- Input: with a second or two of delay on the line, a junior types their reasoning, presses "Save reasoning", and presses "Hand in" before the reply has come.
- Right answer: they're handed in. NOTES.md says "On a slow line, ties, unties and the hand-in are saved in the order that they were pressed."
- What it did: it said "Your reasoning is saved.", and never sent the hand-in. The senior read "0 handed in". The only signs are that the form is dimmed while it waits, and that it still offers "Hand in" afterward. A junior who meant to hand in an answer with no ties wasn't counted, and after the close read "Only those who answered this exercise can see its results."
- Likewise, "Hand in", a tie and "Hand in" again, during an outage of three seconds, ended not handed in. src/slow_line.tests skips that order of presses.

### For the owner to decide
README.md or NOTES.md allows each of the first five. I tried them all, and each could hurt someone.
1. **A copy's reading can be read while the copy is open.** Copy an open exercise, open the copy, and close the original. Whoever answered the original is then sent the same reading. The app itself suggests a copy when wells need mending after a junior has begun, and closing is then the only way to retire the original. Neither step warns the senior.
2. **Anyone who joins can hand in nothing, and be counted.** They then see every name and answer at the close. They also weigh against every tie: one junior's six ties and one such account left the team's picture empty. The senior can't leave an answer out.
3. **A junior can take another's name after the close.** The differences then listed two answers by "ann", with no way for the senior to tell whose was which.
4. **Codes in the reasoning go stale unannounced.** Remove A4 from the sample, and its reasoning still "ties A7 to B9", though A7 is now the untied andesite. The form warns of nothing.
5. **A named tie that's untied and made again while the question shows still goes.** The ticket can be read as saying that it stays, since it has "been made since".
6. **A pasted "Lost circulation" or "No return", or a blank rock, becomes "Other rock".** Its contacts then count as seen. A tuff below "Lost circulation" got a firm top, thickness and dip of 18.5°, where "No returns" gives "not known" and "at least".
7. **With 40 ties at 390 wide, the labels hide much of the section and one another.** Each unties its tie at one tap, with no question.

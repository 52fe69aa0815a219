# Notes

## Open questions about the spec
None.

## Rules that must always hold
Ties
- A tie joins a layer of one well to a layer of the other. A layer has at most one tie in an answer, and ties never cross.
- A clashing tie is refused, and the answer stays as it was. The refusal names every tie that's in its way, and a junior who stays on the screen is shown every one of their refusals.
- Untying downward happens whole or not at all, and never removes a tie that it didn't name.
- Each tie, untie, hand-in, taking back and save of the reasoning is saved in the order that it was pressed, whatever is still waiting. None is silently dropped: if one is refused, or is lost in a long outage, the person is told.
- Nobody changes another person's answer, not even the senior.
- Only juniors answer an exercise, and only while it's open. Its senior can work on their own reading until it closes.

Who sees what
- Until an exercise closes, nobody but its senior sees another person's ties or reasoning. That includes the senior's own reading.
- After the close, its results are shown only to its senior, even if since demoted, to whoever is a senior or an admin when they ask, and to the juniors whose answers to it count. Any other junior is sent nothing of its reading or of anyone else's answer.
- Only its senior sees a draft.
- A visitor who isn't signed in sees no exercise.
- Tables of beds and flattening show nobody a tie that they couldn't already see.

Exercises
- Only a senior or an admin sets an exercise, and only in their own name.
- Only its senior edits, opens or deletes it. An admin can also close it, in case its senior has left.
- A well's layers follow one another downward, with no overlap, and each has some thickness.
- A survey has both wellheads' elevations and the distance between them, or none of those.
- The wells can't change while juniors are answering, and the survey is part of the wells.
- While an exercise is open, its reading never loses its last tie.
- Closing is final. Nothing in a closed exercise changes, and it can't be reopened or deleted.

Pictures and measurements
- However they're hung, both wells are drawn whole on one scale, and no two layers overlap.
- Every figure in a table of beds is true to the logs and the survey. None rests on an unseen contact, except as "at least".
- "At least" is only said of rock that the log shows.
- A split layer is never passed off as one that the team agrees dies out.

## Other rules that a user would notice
SPEC.md and README.md give the rest.

Exercises
- "The senior" is the one who set the exercise. Other seniors and admins see its wells while it's open.
- A senior who is demoted still runs the exercises that they set. A junior who is promoted can't change their answers any more, but those still count.
- Only a draft can be deleted, but an exercise at any stage can be copied. The title and the brief can be edited until the close.
- Part of a survey is refused with "Give both elevations and the distance, or none of them."
- A paste is taken whole or refused. Blank rows are skipped, and so is a heading above the first layer, which is a row with no figure for a depth and no rock. A unit in a heading is noticed in any case, even inside a word, and the first such cell is quoted.
- An edit of a draft's wells that would make the reading's ties cross is refused, with the ties named. Pasting a well's layers drops every tie, and keeps the survey. Before it's saved, the form lists the ties that will go, with their layers' codes, rocks and depths as they were last saved.
- An exercise that an earlier release saved still loads, even with no survey or an empty reading, and can be closed if it's open.

Answering
- A double click or a double tap on the layer that completes a tie counts once.
- Refusals show one at a time, in the order that the ties were pressed, and the page scrolls if one would hide the row that was pressed last. Each names what's in its way as the ties now stand, and offers to replace that, whole or not at all. If nothing is in its way, it says so and offers the tie, or says that it has been tied since. "Keep my ties", replacing, Escape, picking a layer and untying each dismiss just the one that's showing. Any that are left at the close are listed together.
- Picking a tied layer offers "Untie it" and, if there are ties below that one, "Untie it and the 3 below", with their number. That drops the pick and asks first, naming each tie from the top down, and cancelling changes nothing. Confirming passes over a named tie that has gone, so a hand-in stands if they all have, but removes one that has been made again. If the wells were edited or the exercise closed meanwhile, it unties nothing, and says why.
- Untying an open reading's last tie is refused with "An open exercise needs a tie in your reading. Make another before you untie this one." Untying downward that would leave it none is refused with "Nothing was untied. An open exercise needs a tie in your reading, so one of these has to stay."
- Handing in saves the reasoning too, and tells the senior that a junior is done. The results mark an answer that wasn't handed in.

Results
- A junior who may not see a closed exercise's results still sees it listed, with its brief, its wells and whatever they saved. Its card leads them to the wells. There, and at the results' addresses, they read "Only those who answered this exercise can see its results."
- The line about split layers is above the team's picture in the overlay and in a comparison, and reads "The team is split on A7, B7 and B9. A split layer is drawn untied, but may not die out." A difference from that picture on such a layer ends "The team is split on it."
- A difference names each of its layers with its rock and depths.

Pictures and measurements
- Every section, overlay and thumbnail hangs the wells in the same way. With a survey, each axis gives elevations and its caption gives the distance, while the logs give depths.
- A person's own section, the team's picture, the senior's reading and both sections of a comparison each have a table of beds, with a row for each tie, from the top down. It gives the top's elevation in each well, the offset, the dip, both thicknesses and their change from A to B. Without a survey, it has only the thicknesses and their change.
- The offset and the dip both name the well in which the top is lower, with its letter if the wells share a name. The dip's tangent is offset over distance, and it's given to the nearest tenth of a degree. Both read "level" only if there's no offset at all, so a slight one dips 0.0°. With a survey, "Who made each tie" gives each tie's dip too.
- A figure that can't be given reads "not known". A "No returns" layer can be tied and is drawn.
- A person's own section offers their own ties to flatten on, the overlay those in "Who made each tie", and a comparison those of both its sections, which slide alike. The axis then gives meters above (+) and below (−) that tie's tops, and the caption names the tie. A section that lacks the tie has a level line there only if its two layers' tops meet there anyway.
- Flattening saves nothing and changes no table. It lasts across the overlay's three pictures, and a comparison's two. It ends when it's turned off, when the screen is left or reloaded, or when its tie is no longer offered, and doesn't come back if that tie does.

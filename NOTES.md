# Notes

## Open questions about the spec
None.

## Rules that must always hold
Ties
- A tie joins a layer of one well to a layer of the other. A layer has at most one tie in an answer, and ties never cross.
- A clashing tie is refused, and the answer stays as it was. The refusal names every tie that's in its way, and a junior who stays on the screen is shown every one of their refusals.
- Untying downward happens whole or not at all, and never removes a tie that it didn't name.
- Each tie, untie, hand-in, taking back and save of the reasoning is saved in the order that it was pressed, whatever is still waiting. None is silently dropped: if one is refused, or is lost in a long outage, the person is told.
- Nobody changes another person's answer, not even the senior.
- Only juniors answer an exercise, and only while it's open. Its senior can work on their own reading until it closes.

Who sees what
- Until an exercise closes, nobody but its senior sees another person's ties or reasoning. That includes the senior's own reading.
- After the close, its results are shown only to its senior, even if since demoted, to whoever is a senior or an admin when they ask, and to the juniors whose answers to it count. Any other junior is sent nothing of its reading or of anyone else's answer.
- Only its senior sees a draft.
- A visitor who isn't signed in sees no exercise.
- Tables of beds and flattening show nobody a tie that they couldn't already see.

Exercises
- Only a senior or an admin sets an exercise, and only in their own name.
- Only its senior edits, opens or deletes it. An admin can also close it, in case its senior has left.
- A well's layers follow one another downward, with no overlap, and each has some thickness.
- A survey has both wellheads' elevations and the distance between them, or none of those.
- The wells can't change while juniors are answering, and the survey is part of the wells.
- While an exercise is open, its reading never loses its last tie.
- Closing is final. Nothing in a closed exercise changes, and it can't be reopened or deleted.

Pictures and measurements
- However they're hung, both wells are drawn whole on one scale, and no two layers overlap.
- Every figure in a table of beds is true to the logs and the survey. None rests on an unseen contact, except as "at least".
- "At least" is only said of rock that the log shows.
- A split layer is never passed off as one that the team agrees dies out.

## Other rules that a user would notice
- Anyone may join, unless share/joining.stet turns that off. Whoever joins is a junior, and an admin makes seniors.
- Names needn't differ, and anyone can change theirs.
- "The senior" is the one who set the exercise. Other seniors and admins see its wells while it's open, but nobody's ties, and they don't answer it.
- Depths are in meters, to a tenth, from 0 to 15,000. A well has 1 to 40 layers. A stretch with no samples is entered as a layer of "No returns".
- Elevations are from −500 to 6,000 m, and the distance from 1 to 50,000 m, to a tenth. Giving only some is refused, with "Give both elevations and the distance, or none of them." Changing the survey keeps every tie, pasting layers keeps the survey, and a copy has it. An exercise that an earlier release saved has none.
- A paste is taken whole or refused. Blank rows are skipped, and so is a heading above the first layer, which is a row with no figure for a depth and no rock. If any cell of a heading contains "ft", "feet", "foot" or "km", in any case and even inside a word, the paste is refused, and the first such cell is quoted. A depth with just three figures after its point, such as 1.200, is refused as unreadable.
- Layers are called A1, A2… and B1, B2…, from the top of each well.
- An exercise can't be opened until the senior's reading has a tie. Untying its last tie is then refused, with "An open exercise needs a tie in your reading. Make another before you untie this one." Untying downward is refused whole if it would leave none, with "Nothing was untied. An open exercise needs a tie in your reading, so one of these has to stay." The last tie can still be replaced, and a draft's reading or a junior's answer can be emptied.
- An exercise that an earlier release saved with an empty reading still loads, and can be closed if it's open.
- An open exercise can go back to being a draft only while no junior has any work saved in it. Only a draft can be deleted. Its senior can copy an exercise at any stage to a new draft, which has their reading and no answers.
- The title and the brief can be edited until the close.
- Editing a draft's wells keeps the senior's ties between the layers that are left. An edit that would make those cross is refused, with the ties named. Removing a layer drops its tie, and pasting a well's layers drops them all. The form lists those ties before it's saved, with their layers' codes, rocks and depths as they were last saved. Layers are renumbered, but a code such as A7 in the brief or the reasoning stays as it was typed.
- Refusals show one at a time, in the order that the ties were pressed, and the page scrolls if one would hide the row that was pressed last. Each names what's in its way as the ties now stand, and offers to replace that, whole or not at all. If nothing is in its way, it says so and offers the tie, or says that it has been tied since. "Keep my ties", replacing, Escape, picking a layer and untying each dismiss just the one that's showing. Any that are left at the close are listed together.
- Picking a tied layer offers "Untie it" and, if there are ties below that one, "Untie it and the 3 below", with their number. That drops the pick and asks first, naming each tie from the top down, and cancelling changes nothing. Confirming passes over a named tie that has gone, so a hand-in stands if they all have, but removes one that has been made again. If the wells were edited or the exercise closed meanwhile, it unties nothing, and says why.
- Handing in tells the senior that a junior is done, and changing a tie takes that back.
- A double click or a double tap on the layer that completes a tie counts once.
- An answer counts if it has a tie or was handed in, and reasoning alone doesn't. So a junior who thinks that nothing ties hands in an empty one. The results mark an answer that wasn't handed in.
- A junior who may not see a closed exercise's results still sees it listed, with its brief, its wells and whatever they saved. Its card leads them to the wells. There, and at the results' addresses, they read "Only those who answered this exercise can see its results."
- The senior's reading is never counted among the juniors' answers.
- "The team's picture" is the ties that more than half of the counted juniors made. The team is split on a layer, in either well, when there are counted answers and no one choice, whether a tie or leaving it untied, has more than half of them. Above that picture, in the overlay and in a comparison, a line names those layers, A's and then B's, from the top down: "The team is split on A7, B7 and B9. A split layer is drawn untied, but may not die out." A difference on one of them ends "The team is split on it."
- A difference names each of its layers with its rock and depths.
- A point's elevation is its wellhead's less its depth. With a survey, every section, overlay and thumbnail hangs the wells by elevation, each axis gives elevations, and its caption gives the distance. Without one, they hang by depth. The logs always give depths.
- A person's own section, the team's picture, the senior's reading and both sections of a comparison each have a table of beds, with a row for each tie, from the top down. It gives the top's elevation in each well, the offset, the dip, both thicknesses and their change from A to B. Without a survey, it has only the thicknesses and their change.
- The offset and the dip both name the well in which the top is lower, with its letter if the wells share a name. The dip's tangent is offset over distance, and it's given to the nearest tenth of a degree. Both read "level" only if there's no offset at all, so a slight one dips 0.0°. With a survey, "Who made each tie" gives each tie's dip too.
- The top of a well's first layer, the base of its last, and any contact that borders "No returns" are unseen. An unseen top's elevation is "not known", and so are that bed's offset and dip. A layer of rock with an unseen top or base is "at least …" thick, and that bed's change is "not known". A "No returns" layer can be tied and is drawn, but its thickness is "not known" too.
- A person can flatten on a tie whose tops are both seen, with or without a survey. Their own section offers their own ties, the overlay those in "Who made each tie", and a comparison those of both its sections, which slide alike. The axis then gives meters above (+) and below (−) those tops, and the caption names the tie.
- The top that's flattened on is one straight, level line from well to well, and a wedge just above it pinches out on that line, unless both wells have untied layers there. A section that lacks the tie has that line only if its two layers' tops meet there anyway.
- Flattening saves nothing and changes no table. It lasts across the overlay's three pictures, and a comparison's two. It ends when it's turned off, when the screen is left or reloaded, or when its tie is no longer offered, and doesn't come back if that tie does.
- A senior who is demoted still runs the exercises that they set. A junior who is promoted can't change their answers any more, but those still count.

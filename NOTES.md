# Notes

## Open questions about the spec
None.

## Rules that must always hold
Ties
- A layer has at most one tie in an answer, and ties never cross.
- A tie joins a layer of one well to a layer of the other.
- A clashing tie is refused, the refusal names every tie that's in its way, and the answer stays as it was.
- A junior who stays on the screen is shown every clashing tie that was refused, with its conflict named.
- Nobody changes another person's answer, not even the senior.
- Only juniors answer an exercise, and only while it's open. Its senior can work on their own reading until it closes.

Who sees what
- Until an exercise closes, nobody but its senior sees another person's ties or reasoning. That includes the senior's own reading.
- After the close, its results are shown only to its senior, even if since demoted, to whoever is a senior or an admin when they ask, and to the juniors whose answers to it count. Any other junior is sent nothing of its reading or of anyone else's answer.
- Only its senior sees a draft.
- A visitor who isn't signed in sees no exercise.

Exercises
- Only a senior or an admin sets an exercise, and only in their own name.
- Only its senior edits, opens or deletes it. An admin can also close it, in case its senior has left.
- A well's layers follow one another downward, with no overlap, and each has some thickness.
- The wells can't change while juniors are answering.
- While an exercise is open, its reading never loses its last tie.
- Closing is final. Nothing in a closed exercise changes, and it can't be reopened or deleted.

## Other rules that a user would notice
- Anyone may join, unless share/joining.stet turns that off. Whoever joins is a junior, and an admin makes seniors.
- Names needn't differ, and anyone can change theirs.
- "The senior" is the one who set the exercise. Other seniors and admins see its wells while it's open, but nobody's ties, and they don't answer it.
- Depths are in meters, to a tenth, from 0 to 15,000. A well has 1 to 40 layers. A stretch with no samples is entered as a layer of "No returns".
- A paste is taken whole or refused. Blank rows are skipped, and so is a heading above the first layer, which is a row with no figure for a depth and no rock. A heading that says feet is refused.
- Layers are called A1, A2… and B1, B2…, from the top of each well.
- An exercise can't be opened until the senior's reading has a tie. Untying its last tie is then refused, with "An open exercise needs a tie in your reading. Make another before you untie this one." That tie can still be replaced, and a draft's reading or a junior's answer can be emptied.
- An exercise that an earlier release saved with an empty reading still loads, and can be closed if it's open.
- An open exercise can go back to being a draft only while no junior has any work saved in it. Only a draft can be deleted. Its senior can copy an exercise at any stage to a new draft, which has their reading and no answers.
- The title and the brief can be edited until the close.
- Editing a draft's wells keeps the senior's ties between the layers that are left. An edit that would make those cross is refused, with the ties named. Removing a layer drops its tie, and pasting a well's layers drops them all. The form lists those ties before it's saved. Layers are renumbered, but a code such as A7 in the brief or the reasoning stays as it was typed.
- After a refusal, a person can choose to replace the ties that were in the way. That happens whole or not at all.
- Refusals show one at a time, in the order that the ties were pressed. "Keep my ties", replacing, Escape, picking a layer and untying each dismiss just the one that's showing. Any that are left at the close are listed together.
- A refusal names what's in its way as the ties now stand. If nothing is, it says so and offers to make the tie, or says that it has been tied since.
- Each tie is saved as it's made. On a slow line, ties, unties and the hand-in are saved in the order that they were pressed. Handing in tells the senior that a junior is done, and changing a tie takes that back.
- A double click or a double tap on the layer that completes a tie counts once.
- An answer counts if it has a tie or was handed in, and reasoning alone doesn't. So a junior who thinks that nothing ties hands in an empty one. The results mark an answer that wasn't handed in.
- A junior who may not see a closed exercise's results still sees it listed, with its brief, its wells and whatever they saved. Its card leads them to the wells. There, and at the results' addresses, they read "Only those who answered this exercise can see its results."
- The senior's reading is never counted among the juniors' answers.
- "The team's picture" is the ties that more than half of the counted juniors made.
- A senior who is demoted still runs the exercises that they set. A junior who is promoted can't change their answers any more, but those still count.

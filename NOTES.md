# Notes

## Open questions about the spec
- **Does a choice remember a whole chain of branches?** One branch can be behind a second, and that behind the chosen one, while the first isn't itself behind the chosen one. Here the choice remembers only the second's scenes, so a late save that stopped earlier on the first's way is asked about. The alternative is to follow the chain, which asks less.
- **Has the player been shown a branch that's only behind a rejected one?** Here, yes, if it was in the save when the question was asked, so it goes with the rejected one. The alternative is to keep it, which would bring a second question straight after the choice.

## Rules that must always hold
1. My best scores never get worse.
2. Each minute that I saved, on any device, is counted exactly once.
3. The linked fields of a story all come from one branch. I never get one quest's choice with another's reward.
4. Nothing that I collected is ever lost, whichever branch I choose.
5. Choosing a branch never discards one that I wasn't shown, and never leaves me with no branch.
6. I'm asked to choose only where my story has truly diverged, and never about a branch that's only behind another. Whether I'm asked never depends on how values or devices are spelled.
7. Once my devices have synced, they all hold the same save, whatever crashed and whatever the network did.
8. If I go back to an earlier scene, that's never undone unasked just because another device passed that scene before the two parted.

## Other rules
- A branch is behind another if the other was at its ending, after at least as many steps, and played on from there. An ending is the values of all of the story's fields. Steps are counted from the opening, and neither a choice nor a step that changes nothing counts.
- A branch that's behind any other is no rival, even if that other is itself behind a third. A story has diverged when two branches that are behind no other end differently.
- Where routes have met, the count goes on from the longest. A step remembers every scene that the branches it replaces played on from, with its count of steps.
- A choice remembers those scenes for the branches that end as the chosen one does and are behind no other, and for the branches behind these. Nothing else of a rejected branch is remembered.
- Rivals are listed in the alphabetical order of their routes. Where several routes end alike, the longest, or of those the first in the alphabet, gives the label, and is the route that a step or a choice goes on from.
- If a rejected branch was played further on a device that hadn't heard of the choice, the player is asked again, unless the rule on being behind leaves just one ending.
- Another device's own copy of a rejected route is asked about again, if it arrives after the choice.
- Two devices that choose differently before they sync are asked again. If they choose alike, they aren't.
- The player may put off a choice for as long as they like. That one story can't advance on a device that knows of the rival, and everything else goes on.
- A session that has unsaved steps in a story stays on its branch, even if a rival arrives meanwhile. A step that changes no field still holds the session on its branch.
- A minute is recorded when its device saves. A crash loses what was played since the last save, and no other device ever sees that.
- There's no limit on a game's size.
- A total only grows, and each device may add up to 2^63 - 1 to it. More is refused.
- A crash forgets the question, so it has to be shown again before it's answered.
- A refused line is reported and changes nothing. The script goes on, and the exit code is still 0.
- A mistake in a script is reported before any of it runs.
- The closing questions are answered on the first device declared. An answer that isn't a listed number is asked for again, and the end of input keeps all the branches.

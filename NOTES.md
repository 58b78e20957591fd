# Notes

## Open questions about the spec
- **When is a minute "recorded"?** Here, when its device saves. A crash loses what was played since the last save, and no other device ever sees that.
- **When have story states "truly diverged"?** Here, when two branches end with different values, and neither is just an earlier point on the other's path. A branch that reached one of the other's earlier states by a different route counts as diverged, since it may have gone back there on purpose. So setting ally and reward in one step is a rival of setting them in two and playing on. Likewise, once two routes have met, later steps count as following just one of them, so a third device that took some of those steps after the other route is a rival. The alternative is to ignore routes, and drop any branch whose scene another has passed through. That asks less, but can undo a deliberate change of mind without asking.
- **Is a rejected route rejected for good?** Here, no. If another device played the very same steps by itself, and its save arrives after the choice, the player is asked again. The alternative is to drop it, as it has been shown.
- **Does a step that changes no field begin a session?** Here, yes. It makes no branch, but the next step goes on from the same scene, so it's a rival of any progress that arrived in between. The alternative is to go on from that progress, which could put this session's reward with another device's choice.
- **How large can a game be?** Here there's no limit, but it's built for one player's few devices. README.md says what grows.
- **May the player put off a choice?** Here, yes, for as long as they like. That one story can't advance on a device that knows of the rival, and everything else goes on.

## Rules that must always hold
1. My best scores never get worse.
2. Each minute that I saved, on any device, is counted exactly once.
3. The linked fields of a story all come from one branch. I never get one quest's choice with another's reward.
4. Nothing that I collected is ever lost, whichever branch I choose.
5. Choosing a branch never discards one that I wasn't shown, and never leaves me with no branch.
6. I'm asked to choose only where my story has truly diverged.
7. Once my devices have synced, they all hold the same save, whatever crashed and whatever the network did.

## Other rules
- A total only grows, and each device may add up to 2^63 - 1 to it. More is refused.
- A session that has unsaved steps in a story stays on its branch, even if a rival arrives meanwhile.
- Where several routes end alike, a step or a choice goes on from the longest, or of those the first in the alphabet. An earlier point on any of them is still no rival.
- Two devices that choose differently before they sync are asked again. If they choose alike, they aren't.
- If a rejected branch was played further on a device that hadn't heard of the choice, the player is asked again.
- A crash forgets the question, so it has to be shown again before it's answered.
- A refused line is reported and changes nothing. The script goes on, and the exit code is still 0.
- A mistake in a script is reported before any of it runs.
- The closing questions are answered on the first device declared. An answer that isn't a listed number is asked for again, and the end of input keeps all the branches.

# Notes

## Rules that must always hold
1. My best scores never get worse.
2. Each minute that I saved, on any device, is counted exactly once.
3. The linked fields of a story all come from one branch. I never get one quest's choice with another's reward. This speaks only of a story's fields, and not of what was bought with a reward.
4. Nothing that I collected is ever lost, whichever branch I choose.
5. Choosing a branch never discards one that I wasn't shown, and never leaves me with no branch. A branch that was in the save, and is only behind a listed one, counts as shown.
6. I'm asked to choose only where my story has truly diverged, and never about a branch that's only behind another. Whether I'm asked never depends on how values or devices are spelled.
7. Once my devices have synced, they all hold the same save, whatever crashed and whatever the network did.
8. If I go back to an earlier scene, that's never undone unasked just because another device passed that scene before the two routes parted.
9. Every coin that I saved earning or spending counts exactly once, and a story pays me from one branch only.
10. I never pay twice for an item, or pay without having it. Choosing a branch never takes back what I bought.
11. No `spend` or `buy` takes the balance that its device knows below zero.
12. Importing changes nothing on the device that I import from.
13. Play that I haven't saved never leaves its device.
14. My script means the same, whichever of the three endings its lines have.
15. A wait that ends early changes nothing that's printed afterwards.

## Other rules
These are the ones that neither SPEC.md nor README.md gives.

### Branches
- An ending is the values of all of a story's fields. Steps are counted from the opening, and neither a choice nor a step that changes nothing counts. Where routes have met, the count goes on from the longest.
- A branch that's behind another is no rival even if that other is itself behind a third.
- Rivals are listed in the alphabetical order of their routes. That goes by character code, so `Zoo` comes before `apple`. Where several routes end alike, the longest, or of those the first in the alphabet, gives the label, and is the route that a step or a choice goes on from.

### Choices
- The player may put off a choice for as long as they like. That one story can't advance on a device that knows of the rival, and everything else goes on.
- A crash forgets the question, so it has to be shown again before it's answered.
- The player is asked again about what turns up after a choice: a rejected branch that was played further, another device's own copy of a rejected route, or a different choice that another device made before they synced. That's unless the rule on being behind leaves just one ending, as it does when two devices choose alike.
- The closing questions are answered on the first device declared.

### Totals and wallets
- A total only grows. Each device may add up to 2^63 - 1 to it, and the same goes for its `earn`s and for its `spend`s in each wallet. More is refused. Prices don't count toward that limit.
- A story pays what its ending's fields say, or its opening's if it hasn't begun. While it has diverged, two wallets may go by different branches, since each counts the one whose fields pay it least in all. A step may lower a paying field, and is never refused for that.
- While unsaved steps hold a device on their branch, it counts what that story pays by that branch alone. So until it saves, it can't spend what a branch that arrived meanwhile pays.
- A balance that's below zero stays so until earnings cover it, even if the debt is for what a rejected branch's reward bought.

### Scripts
- There's no limit on a game's size.
- A mistake in a script is reported before any of it runs. Importing from an undeclared device, or from the device itself, is such a mistake.
- A refused line is reported and changes nothing. The script goes on, and the exit code is still 0.
- A wallet's opening and an N are read like any other number, so `+7` and `007` will do. If a paying field's opening value isn't in plain digits, the mistake is reported at the `pays` line.
- `--random` only spends what its device can afford, and only buys what it doesn't have.

# Notes

## Rules that must always hold
1. My best scores never get worse.
2. Each minute that I saved, on any device, is counted exactly once.
3. The linked fields of a story all come from one branch. I never get one quest's choice with another's reward. This speaks only of a story's fields, and not of what was bought with a reward.
4. Nothing that I collected is ever lost, whichever branch I choose.
5. Choosing a branch never discards one that I wasn't shown, and never leaves me with no branch. A branch that was in the save, and is only behind a listed one, counts as shown.
6. I'm asked to choose only where my story has truly diverged, and never about a branch that's only behind another. Whether I'm asked never depends on how values or devices are spelled.
7. Once my devices have synced, they all hold the same save, whatever crashed and whatever the network did.
8. If I go back to an earlier scene, that's never undone unasked just because another device passed that scene before the two routes parted.
9. Every coin that I saved earning or spending counts exactly once, and a story pays me from one branch only.
10. I never pay twice for an item, or pay without having it. Choosing a branch never takes back what I bought.
11. No `spend` or `buy` takes the balance that its device knows below zero.
12. Importing changes nothing on the device that I import from.
13. Play that I haven't saved never leaves its device.
14. My script means the same, whichever of the three endings its lines have.
15. A wait that ends early changes nothing that's printed afterwards.

## Other rules
- A branch is behind another if the other was at its ending, after at least as many steps, and played on from there. An ending is the values of all of the story's fields. Steps are counted from the opening, and neither a choice nor a step that changes nothing counts.
- A branch that's behind any other is no rival, even if that other is itself behind a third. A story has diverged when two branches that are behind no other end differently.
- Where routes have met, the count goes on from the longest. A step remembers every scene that the branches it replaces played on from, with its count of steps.
- A choice remembers those scenes for the branches that end as the chosen one does and are behind no other, and for the branches directly behind these. It follows no chain, and nothing else of a rejected branch is remembered.
- A branch that was in the save when the question was asked, and is only behind a rejected one, goes with it.
- Rivals are listed in the alphabetical order of their routes. That goes by character code, so `Zoo` comes before `apple`. Where several routes end alike, the longest, or of those the first in the alphabet, gives the label, and is the route that a step or a choice goes on from.
- If a rejected branch was played further on a device that hadn't heard of the choice, the player is asked again, unless the rule on being behind leaves just one ending.
- Another device's own copy of a rejected route is asked about again, if it arrives after the choice.
- Two devices that choose differently before they sync are asked again, unless the rule on being behind leaves just one ending. If they choose alike, they aren't.
- The player may put off a choice for as long as they like. That one story can't advance on a device that knows of the rival, and everything else goes on.
- A session that has unsaved steps in a story stays on its branch, even if a rival arrives meanwhile. A step that changes no field still holds the session on its branch.
- A minute is recorded when its device saves. A crash loses what was played since the last save, and no other device ever sees that.
- There's no limit on a game's size.
- A total only grows, and each device may add up to 2^63 - 1 to it. More is refused.
- A wallet's opening counts once for the player, however many devices there are. A wallet never brings a question.
- An item that was bought on several devices is charged once: to the first declared of the wallets used, at the lowest price paid from it. Collecting it free elsewhere refunds nothing.
- A story pays what its ending's fields say, or its opening's if it hasn't begun. While it has diverged, each wallet counts the least that any listed branch pays it in all, so two wallets may go by different branches. A step may lower a paying field, and is never refused for that.
- Devices that spend the same coins apart keep all that they bought. The balance stays below zero until earnings cover it.
- What was bought with a rejected branch's reward is kept, and its wallet may stay in debt.
- A device judges a `spend` or a `buy` by its save, with whatever has synced in, and its unsaved play. A story with unsaved steps counts by the branch that its session is on.
- When a wallet is judged, a step that changes no field counts as an unsaved step. So until the device saves, it can't spend what a branch that arrived meanwhile pays, and it may spend coins that such a branch has taken back.
- The first refusal that applies is reported: the item is already owned, whether bought or collected; the wallet doesn't hold enough; the device's `earn`s, or its `spend`s, in that wallet would pass 2^63 - 1. Prices don't count toward that limit.
- A wallet's opening and an N are read like any other number, so `+7` and `007` will do. Only a paying field has to be in plain digits. If its opening value isn't, the mistake is reported at the `pays` line.
- `--random` only spends what its device can afford, and only buys what it doesn't have.
- An import merges what OTHER has saved into DEVICE's save, which makes that a copy unless DEVICE had saved something that OTHER lacks. Then it keeps both. It's saved at once, and later syncs pass it on. What it brings counts as having synced in.
- An import works online or offline, prints nothing and doesn't use the network. It neither saves nor disturbs DEVICE's unsaved play, leaves DEVICE's open questions open, and brings none of OTHER's.
- Importing from an undeclared device, or from the device itself, is a mistake in the script. `--random` makes up no imports.
- A crash forgets the question, so it has to be shown again before it's answered.
- A refused line is reported and changes nothing. The script goes on, and the exit code is still 0.
- A mistake in a script is reported before any of it runs.
- The closing questions are answered on the first device declared. An answer that isn't a listed number is asked for again, and the end of input keeps all the branches.

# savemerge

Players hate being asked which of two saved games to throw away. savemerge merges a player's offline
progress field by field instead. It combines what can be combined, such as scores, items and play time,
and it keeps rival story branches whole for the player to choose between.

The command plays a script on simulated consoles and phones, which crash and sync over an unreliable
network. It prints the merged save, and asks for a choice only where a story has truly diverged.

## Running it
This script is examples/two-devices.txt. It declares a game, and then plays it apart on two devices.

    best high_score highest
    collection badges
    total minutes
    story war ally=none reward=none
    device console
    device phone

    phone: offline
    phone: score high_score 7200
    phone: collect badges outlaw
    phone: add minutes 25
    phone: advance war ally=rebels reward=longbow

    console: score high_score 9100
    console: collect badges knighted
    console: add minutes 90
    console: advance war ally=crown reward=greatsword

Build the program with `stet build`, and run the script. Here `echo` answers the one question.

    $ echo 2 | tmp/main examples/two-devices.txt
    Synced 2 devices. Packets so far: 21 sent, 3 lost, 4 repeated.
    Merged save:
      high_score  9100
      badges      knighted, outlaw
      minutes     115 (console 90, phone 25)
      war         has diverged:
        1) ally=crown reward=greatsword (played on console)
        2) ally=rebels reward=longbow (played on phone)
    Which branch of war do you keep? Type 1 to 2, or just Enter to keep them all for now.
    Synced 2 devices. Packets so far: 46 sent, 11 lost, 8 repeated.
    Merged save:
      high_score  9100
      badges      knighted, outlaw
      minutes     115 (console 90, phone 25)
      war         ally=rebels reward=longbow

When the script ends, every device saves, comes online and syncs. A prompt then asks about each story
that has diverged. An answer that isn't a listed number is asked for again, and an empty one or the end
of input keeps all the branches. An answer ends only at a line feed, with or without a carriage return
before it.

`--seed N` changes what the network does. `--random N` goes on for N made-up lines after the script,
and prints each one. This tries both on a longer example:

    $ tmp/main examples/road-trip.txt --random 200 --seed 4

The program exits with 2 if the options, the script or the input can't be used, with 101 if its output
can't be written, and with 141 if that's a closed pipe. It writes no files.

## Scripts
A script declares the game's fields and devices first. Names and values are single words, and a
word that starts with `#` begins a comment. A line ends at a line feed, at a carriage return, or at a
carriage return and line feed together, and lines are numbered that way.

| Declaration | How it's merged |
|-|-|
| `best NAME highest` or `lowest` | The better score wins. |
| `collection NAME` | Every item is kept. |
| `total NAME` | What each device added is counted once. |
| `story NAME FIELD=OPENING...` | These linked fields stay together, one branch at a time. |
| `wallet NAME OPENING` | It starts with OPENING, once. What each device earned and spent is counted once. |
| `pays STORY FIELD WALLET` | That field of the story holds what its branch has paid the wallet so far. |
| `device NAME` | It starts online. For a cloud, declare one that nobody plays on. |

| Event | What happens |
|-|-|
| `DEVICE: score FIELD N`, `collect FIELD ITEM`, `add FIELD N` | The player makes progress, which isn't saved yet. |
| `DEVICE: advance STORY FIELD=VALUE...` | The player takes one step in a story. |
| `DEVICE: earn WALLET N`, `spend WALLET N` | The player gains or spends coins. |
| `DEVICE: buy WALLET N COLLECTION ITEM` | The player pays N and collects the item. The two are saved or lost together. |
| `DEVICE: save` | Progress is recorded, and from then on can sync. |
| `DEVICE: crash` | The device loses all that isn't saved, and starts again. |
| `DEVICE: offline`, `online` | It leaves or joins the network. |
| `DEVICE: show` | Prints its save, with a number for each rival branch. |
| `DEVICE: choose STORY N` | Keeps that branch of those that it last showed, and saves. |
| `DEVICE: import OTHER` | Takes in what OTHER has saved, at once and by cable. |
| `network loss=30 delay=50 repeat=20` | Sets any of these chances, from 0 to 99%. These are the defaults. |
| `wait N` | The network runs for N rounds. Those in which nothing can happen take no time. |
| `sync` | The network runs until the online devices agree. |

## Unsaved play
A device judges play by its save, with whatever has synced in or been imported, and by its unsaved play.
Once it has an unsaved step in a story, even one that changes no field, it goes by that branch until it
saves or crashes, whatever arrives meanwhile. So it may take a step though `show` lists rivals, or spend
coins that `show` says are gone.

## When it asks
A branch is *behind* another if the other was at its ending, after at least as many steps, and played on
from there. Such a branch is no rival, so you can do the same errands in a different order on two
devices, go further on one, and not be asked. A story has diverged when two branches that are behind no
other end differently. NOTES.md says how steps are counted. "What's proved" below says which scenes a step
or a choice remembers having played on from.

This has a limit. A branch that took more steps to reach a scene than the other did is still a rival,
since you may have gone back there on purpose. So you're asked to choose between "cave, lair" and
"lair, hoard, home".

## Wallets
A wallet prints as `30 (earned 150, spent 120)`. Earned is the opening, all earnings and what stories
pay. Spent is all spending and prices. A device refuses to pay more than it knows the wallet to hold,
or to buy an item that it has bought or collected. Devices that spend the same coins apart keep all that
they bought, and the balance goes below zero.

An item that's bought on several devices is charged once, to the first declared of the wallets used, at
the lowest price paid from it. Collecting it free elsewhere refunds nothing. A quest that's finished on
two devices pays once, and a story that has diverged pays the least that any listed branch does. A
wallet never brings a question.

N runs from 1, and an opening or a paying field from 0, up to 2^63 - 1. A `pays` line comes after its
story and its wallet, and a field can have only one. That field's values have to be in plain digits,
with no leading zero.

## Importing
`phone: import console` brings every field of the console's save to the phone, whether or not they're
online, and prints nothing. It's saved there, and later syncs pass it on. The console's unsaved play
and open questions stay behind, and the phone's own are undisturbed. `--random` makes up no imports.

The phone's save becomes a copy of the console's, unless the phone had saved something that the console
lacks. Then it keeps that too, as it would in a sync, so an import never loses progress.

## What's proved
These promises to the player are proved, for any number of devices, whenever they crash, and whichever
packets are lost, late, repeated or out of order:

1. A saved best score never gets worse, and a saved item is never lost, whichever branch is chosen.
2. Each saved minute is counted exactly once, and so is each saved `earn` and `spend`.
3. A story's linked fields always come from one branch.
4. When a device shows a story, it asks for a choice exactly when that story has diverged.
5. A choice never discards a branch that arrived after the question, unless the player's own unsaved
   steps carried on from it. It does discard one that was already there, and wasn't listed because it's
   behind another or ends as a listed one does.
6. An item is charged at most once, and a device never pays more than it knows a wallet to hold.
7. When a sync ends, the online devices hold the same save.

The proofs have these limits:
- They cover the simulated devices and network (`World`), and not the command that drives them.
- They don't rule out a panic or a sync that never ends.
- They read a save by the same small lookups as the code, such as `Save.story` and `Tally.share`.
- A simulated disk write happens whole or not at all, and packets are never corrupted or forged.

The rest of this section says in full what's proved, by subject.

### Playing and saving
- No play, save, crash, sync, import or choice worsens a saved best score, loses a saved item, lowers
  what has been counted for any device, or changes a branch that it keeps.
- A score, an item, an amount, a purchase or a step that's played is noted in its own fields and no
  others.
- Play is refused exactly when the item to buy is owned, the wallet doesn't hold enough, the total would
  overflow or the story has diverged. The first of those is the reason, and nothing changes.
- Saving merges all that was noted into the save. A device's latest step is saved at its next save or
  choice, unless it crashes first.
- Each device's own count is exactly what was added on it and saved before it next crashed. No device
  ever counts more than that for another.

### Stories
- A story that has begun always has a branch.
- A merge keeps each branch whole, never mistakes one for another, and drops one only if the other side
  has replaced it. Playing and choosing never count another device's branch as replaced before it has
  arrived.
- A step adds one scene to the whole path of a longest branch, or to the opening, and takes all the
  fields that it doesn't set from there. One that changes no field adds none.
- A step remembers the scene that it was played from, and all that the branches it replaces did, each
  with its count of steps. It remembers nothing else.
- Going back to an earlier scene is never undone by a visit to it from before two routes parted. It can
  be undone, unasked, by another route that took at least as many steps to get there and played on,
  even if that was played first.

### Questions and choices
- There's a question exactly when two branches that are behind no other end differently. It lists each
  such ending once, and no branch that's behind another. Asking it doesn't disturb unsaved play.
- Choosing a listed branch of an open question succeeds. It saves that branch in place of all that the
  story had when the question was asked, listed or not.
- A choice keeps the player's unsaved steps, and any branch that has come since, unless those steps
  carried on from it. Every other field, and every other story, is saved as usual.
- A choice remembers the scenes of the branches that end as the chosen one does and are behind no other,
  and of the branches directly behind these. It remembers nothing else.

### Coins and purchases
- A `spend` or a `buy` takes exactly its amount from the balance that its device knows, and never
  takes that below zero.
- An item has at most one payment, and no payment is there without its item. A merge keeps the one from
  the first wallet, at the lowest price. Nothing, not even a choice, leaves a saved purchase unpaid or
  takes its item back.
- A wallet's earned is exactly its opening, the earnings and what stories pay, and its spent is the
  spendings and the payments. A story that has begun pays it from one branch: of those that are behind
  no other, the one that pays it least.

### Syncs and imports
- Only what's saved is sent. A sync disturbs neither unsaved play nor a question that's open.
- A merge gives the better score, and all the items of both sides.
- When a sync ends, the online devices hold the same scores, items, payments, counts and branches.
- When the closing sync ends, every device's total counts each saved minute exactly once, and each of
  its wallets does the same for each saved `earn` and `spend`.
- A round changes nothing, not even the network's luck, if no packet is on its way and no online device
  has anything to send. Those are the rounds that a `wait` leaves out.
- An import merges in just what its source has saved. If the source has all of the device's saved
  progress, the two then hold the same scores, items, payments, counts and branches.
- An import changes nothing on its source or on any third device, and nothing in the network or in who
  is online. It leaves its own device's unsaved play and open questions as they were.

## What's only tested
- A sync ends, though that depends on the network's luck, and nothing panics.
- A `wait` runs all of its other rounds, and a very long one ends once there's nothing to send.
- Between syncs a device holds exactly what it has heard of, so no score, item or payment appears that
  nobody played. Random runs, with two fields of each kind, are compared with a model that keeps one
  diary of all that was saved.
- A whole game has the same rivals however its values and devices are spelled, and they're listed in the
  right order and with the right labels.
- The question that a choice answers is the one that was last printed.
- Scripts are read and turned into acts and imports as described above. That includes where a line ends,
  which wallet was declared first, and which fields pay it.
- The saves, the refusals and the prompt are printed as described, and answers are read that way.
- The network loses, delays and repeats packets as often as it's told to, and an offline device is cut off.

## How it scales
These times are rough, and come from one machine. The network has its default chances unless a row says
otherwise.

| Subject | Script | Devices | Seconds |
|-|-|-|-|
| Steps | 10,000 steps in one story | 1 | 0.2 |
| | 100,000 steps | 1 | 25 |
| | Two routes that part and meet 5,000 times, with a sync each time | 2 | 2 |
| Fields | 10,000 steps in a story of 100 fields (12 MB) | 1 or 2 | 0.2 |
| | 2,000 steps of 2,000 fields (15 MB) | 1 or 2 | 0.1 |
| | 10,000 steps of 10,000 fields (380 MB) | 1 or 2 | 2 |
| | Both play 10,000 steps of 100 fields, and one imports the other after each | 2 | 11 |
| Syncs | 3,000 items, with a sync after each | 2 | 2 |
| | The same | 3 | 5 to 7 |
| | Every device plays a different branch | 100 | 2 |
| Imports | 100,000 imports of a small save | 2 | 0.1 |
| | 3,000 items, with an import after each | 2 | 0.2 |
| | 20,000 items, with an import after each | 2 | 13 |
| Wallets | 100,000 earnings and spendings, with a sync after every tenth | 2 | 0.2 |
| | The same, in a save that holds 1,000 bought items | 2 | 19 |
| | 50,000 purchases | 1 | 3 to 8 |
| Network | A wait of 10 million rounds, with an offer to an offline device in each | 2 | 3 |
| | 100 saves with a sync after each, and `delay` and `repeat` at 99 | 3 | 45 |

- **Steps.** Each branch carries its whole path, so time grows with the square of a story's steps.
- **Fields.** Each step makes one scene of all the story's fields, so they add time and memory in
  proportion to the fields times the steps. Saves and devices share that scene, so it makes little
  difference whether each step is saved, synced or imported. Routes that were played apart share none,
  and take longer to compare.
- **Syncs and imports.** Each merges whole saves, so time grows with the save's size times their number.
  A sync's time also grows with the cube of the number of devices.
- **Wallets.** Each `spend` or `buy` adds up the prices of all that was bought, and reads all the fields
  of the stories that pay its wallet.
- **Network.** Once no packet is on its way and no online device has anything to send, the rest of a
  `wait` takes no time. But an offer to an offline device is sent and counted in every round, at the same
  cost for any save, so that wait runs to its end. With `delay` and `repeat` both near 99, a packet stays
  on its way for thousands of rounds, and long scripts are very slow.

## Where things are
| Subject | Files in src/ |
|-|-|
| The rules that each device follows | device.stet and device/, with act.stet and packet.stet |
| A save, and how it's merged | save.stet, with scores.stet, inventory.stet, tally.stet, story.stet and scene.stet |
| Which branches are rivals, choosing one, and taking a step | rivals.stet, choosing.stet and stepping.stet, with visits.stet |
| What a wallet holds | wallet.stet and payer.stet |
| All devices together, and the claims about them | world.stet and network.stet |
| What only the proofs of those claims use | world/proofs.stet, ledger.stet, history.stet and receipts.stet |
| The command | main.stet, script.stet and script/, game.stet, simulation.stet, improvise.stet and report.stet |

A module's tests are beside it. src/command/ tests the whole command, with a file for each subject, and
src/model.tests compares devices with the model. The scripts in test/ run the built program, mostly on
large inputs. To check a change, run `stet prove --thorough` and then `stet test --thorough --scripts`.

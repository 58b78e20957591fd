# savemerge

Merges a player's offline progress field by field. What can be combined is combined, and rival story
branches are kept whole for the player to choose between. The command plays a script on simulated
consoles and phones, which crash and sync over an unreliable network. It prints the merged save, and
asks for a choice only where a story has truly diverged.

Build it with `stet build`, and then:

    $ tmp/main examples/road-trip.txt
    Synced 2 devices. Packets so far: 43 sent, 18 lost, 3 repeated.
    Merged save:
      high_score    9100
      fastest_lap   58
      achievements  knighted, outlaw
      minutes       115 (console 90, phone 25)
      war           has diverged:
        1) chapter=3 ally=crown reward=greatsword (played on console)
        2) chapter=3 ally=rebels reward=longbow (played on phone)
      romance       partner=mira
    Which branch of war do you keep? Type 1 to 2, or just Enter to keep them all for now.

An answer that isn't a listed number is asked for again, and the end of input keeps all the branches.
An answer ends only at a line feed, with or without a carriage return before it.

`--seed N` changes what the network does. `--random N` goes on for N made-up lines after the script,
and prints each one:

    $ tmp/main examples/road-trip.txt --random 200 --seed 4

It exits with 2 if the options, the script or the input can't be used, with 101 if its output can't be
written, and with 141 if that's a closed pipe. It writes no files.

## Scripts
A script declares the game's fields and devices first. Names and values are single words, and a
word that starts with `#` begins a comment. A line ends at a line feed, at a carriage return, or at a
carriage return and line feed together, and lines are numbered that way.

| Declaration | How it's merged |
|-|-|
| `best NAME highest` or `lowest` | The better score wins. |
| `collection NAME` | Every item is kept. |
| `total NAME` | What each device added is counted once. |
| `story NAME FIELD=OPENING...` | These linked fields stay together, one branch at a time. |
| `wallet NAME OPENING` | It starts with OPENING, once. What each device earned and spent is counted once. |
| `pays STORY FIELD WALLET` | That field of the story holds what its branch has paid the wallet so far. |
| `device NAME` | It starts online. For a cloud, declare one that nobody plays on. |

| Event | What happens |
|-|-|
| `DEVICE: score FIELD N`, `collect FIELD ITEM`, `add FIELD N` | The player makes progress, which isn't saved yet. |
| `DEVICE: advance STORY FIELD=VALUE...` | The player takes one step in a story. |
| `DEVICE: earn WALLET N`, `spend WALLET N` | The player gains or spends coins. |
| `DEVICE: buy WALLET N COLLECTION ITEM` | The player pays N and collects the item. The two are saved or lost together. |
| `DEVICE: save` | Progress is recorded, and from then on can sync. |
| `DEVICE: crash` | The device loses all that isn't saved, and starts again. |
| `DEVICE: offline`, `online` | It leaves or joins the network. |
| `DEVICE: show` | Prints its save, with a number for each rival branch. |
| `DEVICE: choose STORY N` | Keeps that branch of those that it last showed, and saves. |
| `DEVICE: import OTHER` | Takes in what OTHER has saved, at once and by cable. |
| `network loss=30 delay=50 repeat=20` | Sets any of these chances, from 0 to 99%. These are the defaults. |
| `wait N` | The network runs for N rounds. Those in which nothing can happen take no time. |
| `sync` | The network runs until the online devices agree. |

When the script ends, every device saves, comes online and syncs.

## When it asks
A branch is *behind* another if the other was at its ending, after at least as many steps, and played on
from there. Such a branch is no rival, so you can do the same errands in a different order on two
devices, go further on one, and not be asked. A story has diverged when two branches that are behind no
other end differently. NOTES.md says how steps are counted, and what a step or a choice remembers.

This has a limit. A branch that took more steps to reach a scene than the other did is still a rival,
since you may have gone back there on purpose. So you're asked to choose between "cave, lair" and
"lair, hoard, home".

## Wallets
A wallet prints as `30 (earned 150, spent 120)`. Earned is the opening, all earnings and what stories
pay. Spent is all spending and prices. A device refuses to pay more than it knows the wallet to hold,
or to buy an item that it has. Devices that spend the same coins apart keep all that they bought, and
the balance goes below zero.

An item that's bought on two devices is charged once, and a quest that's finished on two pays once. A
wallet never brings a question. NOTES.md says which price counts, and what a diverged story pays.

N runs from 1, and an opening or a paying field from 0, up to 2^63 - 1. A `pays` line comes after its
story and its wallet, and a field can have only one. That field's values have to be in plain digits,
with no leading zero.

## Importing
`phone: import console` brings every field of the console's save to the phone, whether or not they're
online, and prints nothing. It's saved there, and later syncs pass it on. The console's unsaved play
and open questions stay behind, and the phone's own are undisturbed. `--random` makes up no imports.

The phone's save becomes a copy of the console's, unless the phone had saved something that the console
lacks. Then it keeps that too, as it would in a sync, so an import never loses progress.

## Where things are
A node's rules are in src/device.stet, and the merge is in src/save.stet and the modules that it
imports. src/scene.stet holds a story's values, src/rivals.stet decides when to ask, and src/wallet.stet
works out what a wallet holds. src/network.stet and src/world.stet are the simulation. The rules about
all devices together are claims on `World`. Only their proofs use src/ledger.stet, src/history.stet and
src/receipts.stet.

## What's proved
A device judges play by its save and its unsaved play. Once it has an unsaved step in a story, even one
that changes no field, it goes by that branch until it saves or crashes, whatever arrives meanwhile. So
it may take a step though `show` lists rivals, or spend coins that `show` says are gone.

These hold for each device, whatever it's told to do and whatever it's sent:
- No play, save, crash, sync, import or choice worsens a saved best score, loses a saved item, lowers
  what has been counted for any device, or changes a branch that it keeps. A merge gives the better
  score, and all the items of both sides.
- A score, an item, an amount, a purchase or a step that's played is noted in its own fields and no
  others. It's refused exactly when the item to buy is owned, the wallet doesn't hold enough, the total
  would overflow or the story has diverged. The first of those is the reason, and nothing changes.
- A `spend` or a `buy` takes exactly its amount from the balance that its device knows, and never
  takes that below zero.
- An item has at most one payment, and no payment is there without its item. A merge keeps the one from
  the first wallet, at the lowest price. Nothing, not even a choice, leaves a saved purchase unpaid or
  takes its item back.
- A wallet's earned is exactly its opening, the earnings and what stories pay, and its spent is the
  spendings and the payments. A story that has begun pays it from one branch: of those that are behind
  no other, the one that pays it least.
- Saving merges all that was noted into the save, and only what's saved is sent. Neither a sync nor a
  question disturbs unsaved play, and a sync doesn't change a question that's open.
- A merge keeps each story branch whole, and drops one only if the other side has replaced it. Playing
  and choosing never count another device's branch as replaced before it has arrived.
- A story that has begun always has a branch.
- A step adds one scene to the whole path of a longest branch, or to the opening, and takes all the
  fields that it doesn't set from there. One that changes no field adds none.
- There's a question exactly when two branches that are behind no other end differently. It lists each
  such ending once, and no branch that's behind another.
- A step remembers the scene that it was played from, and all that the branches it replaces did, each
  with its count of steps. A choice remembers those of the branches that end as the chosen one does and
  are behind no other, and of the branches directly behind these. Neither remembers anything else.
- Going back to an earlier scene is never undone by a visit to it from before two routes parted. It can
  be undone, unasked, by another route that took at least as many steps to get there and played on,
  even if that was played first.
- Choosing a listed branch of an open question succeeds. It saves that branch in place of all that the
  story had when the question was asked, listed or not. It keeps the player's unsaved steps, and any
  branch that has come since, unless those steps carried on from it. Every other field, and every other
  story, is saved as usual.

These hold for any number of devices together, whenever they crash, and whichever packets are lost,
late, repeated or out of order:
- Each device's own count is exactly what was added on it and saved before it next crashed. No device
  ever counts more than that for another.
- A merge never mistakes one branch of a story for another. A device's latest step is saved at its next
  save or choice, unless it crashes first.
- An import merges in just what its source has saved. If the source has all of the device's saved
  progress, the two then hold the same scores, items, payments, counts and branches.
- An import changes nothing on its source or on any third device, and nothing in the network or in who
  is online. It leaves its own device's unsaved play and open questions as they were.
- A round changes nothing, not even the network's luck, if no packet is on its way and no online device
  has anything to send. Those are the rounds that a `wait` leaves out.
- When a sync ends, the online devices hold the same scores, items, payments, counts and branches.
- When the closing sync ends, every device's total counts each saved minute exactly once, and each of
  its wallets does the same for each saved `earn` and `spend`.

The proofs cover the simulated devices and network (`World`), and not the command that drives them.
They don't rule out a panic or a sync that never ends. They read a save by the same small lookups as the
code, such as `Save.story` and `Tally.share`.

## What's only tested
- That a sync ends, which depends on the network's luck, and that nothing panics.
- That a `wait` runs all of its other rounds, and that a very long one ends once there's nothing to send.
- That between syncs a device holds exactly what it has heard of, and so that no score, item or
  payment appears that nobody played. Random runs, with two fields of each kind, are compared with a
  model that keeps one diary of all that was saved.
- That a whole game has the same rivals however its values and devices are spelled, and the order and
  labels of the rivals.
- That the question which a choice answers is the one that was last printed.
- Reading scripts and turning their lines into acts and imports, what's printed, and the prompt. That
  includes where a line ends, which wallet was declared first, and which fields pay it.
- How often the network loses, delays and repeats packets, and that an offline device is cut off.

A simulated disk write happens whole or not at all, and packets are never corrupted or forged.

## How it scales
Each branch carries its whole path, and a sync merges whole saves. So the time grows with the square
of a story's steps, with the save's size times the number of syncs, and with the cube of the number of
devices. 10,000 steps in one story take 0.2 seconds, and 100,000 about 25. Each of these takes 1 to 3
seconds: 3,000 items with a sync after each, 100 devices that all diverge, and a story whose routes part
and meet 5,000 times. An offer to a device that's away costs the same for any save.

Each step makes one new scene, which holds the values of all of the story's fields, and which saves and
devices then share. So a story's fields add time and memory in proportion to the fields times the steps.
These are about the same whether or not each step is saved, and synced or imported:

| Fields | Steps | Seconds | Memory |
|-|-|-|-|
| 100 | 10,000 | 0.3 | 13 MB |
| 2,000 | 2,000 | 0.1 | 15 MB |
| 10,000 | 10,000 | 2 | 370 MB |

Routes that were played apart share no scenes, so comparing them takes longer with more fields. If two
devices each play those 10,000 steps of 100 fields, and one imports the other after every step, it takes
about 10 seconds. Each `spend` or `buy` also reads all the fields of the stories that pay its wallet.

100,000 earnings and spendings, with a sync after every tenth, take 0.2 seconds, or about 18 if the save
also holds 1,000 bought items. Each `spend` or `buy` adds up the prices of all that was bought, so 50,000
purchases take 4 to 8 seconds.

An import merges whole saves too. 100,000 imports of a small save take 0.1 seconds, 3,000 items with an
import after each take 0.3, and 20,000 take about 13.

Once no packet is on its way and no online device has anything to send, the rest of a `wait` takes no
time. But an offer to a device that's offline is sent and counted in every round, so that wait runs to
its end, at 2 to 3 million rounds a second.

With `delay` and `repeat` both near 99, a packet stays on its way for thousands of rounds, and long
scripts are very slow. On three devices, 100 saves with a sync after each then take about 40 seconds.

# Reviews

## 2027-01-07, after imports were added
**No bug was found.**

### What was tried
- 12,000 random scripts of up to 300 events on 2 to 4 devices, against a model written for this review
  from NOTES.md. They mixed every kind of field with imports, crashes, syncs, stale questions and the
  closing questions. Every save, refusal and list of rivals matched. Devices went offline only on a
  perfect network, where the model can tell what arrives.
- 200 `--random` runs of 1,000 lines, replayed as scripts. Each printed the same, and made up no import.
- Sums and prices at 2^63 - 1; names that look like keywords or hold `:`, `=` or `#`; emoji and odd
  spaces; CRLF and a byte order mark; empty, cut, linked and non-UTF-8 scripts; bad answers; a closed
  input, a full disk, and the program piped into itself.
- 10,000 steps with an import or a sync after each (3 seconds), 5,000 diverged stories, 100,000 saved
  items, and the network's chances at 99.

### For the owner to decide
Each of these follows a rule or a limit that's written down, but could hurt a user. The first two use
`story q at=start`, with a console and a phone.

1. **An import isn't a copy if the device has progress of its own.** The console saves the steps cave,
   lair. The phone saves one step, road, and imports the console. The ticket has both show `at=lair`.
   The phone shows a diverged story, and can't advance until the player chooses. Nothing is lost. This
   is the open question in NOTES.md, and keeping the progress looks like the safer answer.
2. **A choice and a step back can both be undone unasked.** The console saves cave, lair, and the phone
   saves road, ford, hill, cave, pit. They sync, and both show the rivals. The console chooses lair and
   goes back to cave. The phone chooses pit, and plays nothing. The merged save is `at=pit`, with no
   question, though without the step back there is one. The rule on being behind gives this, since the
   phone's route left cave after 4 steps and the console's got there in 3. But the phone passed cave
   before the two devices last synced, so rule 8 holds only if "the two parted" means the routes and
   not the devices. Is that what it means? README.md called more than that proved ("nothing that was
   played before the step can undo it").
3. **A device can spend coins that its own `show` says are gone.** Declare `story q g=100`,
   `wallet w 0` and `pays q g w`. The console saves `advance q g=0`. The phone plays `advance q g=100`,
   which changes nothing, and imports the console. It shows a balance of 0, yet `spend w 100` is
   accepted, and the merged balance is -100. This is the settled rule on a step that changes no field,
   which NOTES.md only illustrates with coins that can't be spent yet.
4. **Some allowed scripts are slow, in ways that README.md doesn't give.** With `delay=99 repeat=99` on
   three devices, 100 saves of one total with a sync after each take 39 seconds, and 1,000 were stopped
   after 100. With all three chances at 90, the 1,000 take 0.6. `wait 100000000` takes 36 seconds with
   nothing to send. These are single runs on a busy machine.

A small point of wording: NOTES.md's "alphabetical order" is by character code, so `Zoo` is listed
before `apple`.

## 2027-01-07, a second review, of what the first left out
**One bug was found: a long story with many fields takes minutes.** No data was lost, and nothing
panicked.

### The bug
One device plays 10,000 steps of a story that has 100 fields, and each step sets one of them:

    awk -v F=100 -v N=10000 'BEGIN {
      printf "story q"; for (i = 0; i < F; i++) printf " f%d=0", i
      print "\ndevice a"
      for (i = 0; i < N; i++) print "a: advance q f" i % F "=" i + 1
    }' > wide.txt
    tmp/main wide.txt

This should take seconds. README.md gives 1 to 3 for "10,000 steps in one story", and doesn't say that
the number of fields matters. The ticket on being behind asks for seconds too, and NOTES.md sets no limit
on a game's size. There's one device, so there's nothing to send and no rival.

The program prints the right save, but only after 136 seconds. A campaign of quest flags that are each
set once (F = N) is as bad, with far fewer steps. These are single runs, one at a time:

| Fields (F) | Steps (N) | Seconds | Memory |
|-|-|-|-|
| 1 | 10,000 | 1.7 | 13 MB |
| 10 | 10,000 | 16 | 16 MB |
| 50 | 10,000 | 77 | 67 MB |
| 100 | 10,000 | 136 | 124 MB |
| 1,000 | 1,000 | 11 | 120 MB |
| 2,000 | 2,000 | 77 | 466 MB |
| 3,000 | 3,000 | 265 | 1,043 MB |

### What else was tried
- 6,000 random scripts on 2 to 6 devices that go offline while the network loses, delays and repeats
  packets, with imports, crashes and 17,000 choices. They were checked for harm, and not against the
  rules. No device showed unsaved play, lost a score, an item or a minute, or heard anything while it was
  offline. No ending mixed two branches, every saved step led to a branch that was kept or was rejected by
  name, and the closing totals and balances were exact. No scene came twice in these scripts.
- The prompt on a real terminal, with two questions, Ctrl-D and Ctrl-C; odd options and seeds; and a
  script that's read from a pipe.
- `--random 300000` (11 seconds), 50,000 spends from a wallet that 1,000 stories pay (10), and 1,000
  syncs of 500 items on 10 devices (16).

### For the owner to decide
Each of these follows a rule that's written down, but could hurt a user. The first two use
`story q at=start`, with a console, a phone and a handheld.

1. **Two devices can choose opposite endings, and not be asked again.** NOTES.md says, with no exception,
   "Two devices that choose differently before they sync are asked again." The console saves cave, lair,
   and the phone saves cave. The handheld saves lair, and the phone imports it. The handheld goes on to
   road, cave and saves, and the console imports it. Both `show` the same two endings, lair and cave. The
   console chooses lair, the phone chooses cave, and nobody plays on. The merged save is `at=lair`, with
   no question, though without the two choices there is one. Rule 6 gives this, since the phone's cave is
   behind the console's lair. The two rules can't both hold here. Which should give way?
2. **A choice discards a branch that was never listed.** The console saves cave, lair, hoard, the
   handheld road, lair, and the phone town. They sync, and the phone is shown only hoard and town. It
   chooses town, and the handheld's lair is gone, though the player might have wanted it. The owner settled
   it this way in the ticket on wallets, but SPEC.md and rule 5 still promise, with no exception, that
   an unshown branch is kept. Only their wording is in question.
3. **A player can keep what both branches' rewards bought.** Let one field of a story pay gold, and
   another gems, with both wallets opening at 0. The console sides with the crown for 100 gold and buys a
   sword. The phone sides with the rebels for 100 gems and buys a bow. While the story has diverged, both
   wallets show -100. After choosing the crown, the player has both items and -100 gems, which they may
   have no way to earn. Rule 10 gives this, but a player may read rule 3 as ruling it out.

A small point: a carriage return with no line feed doesn't end a comment, so an event that follows it is
skipped without a word.

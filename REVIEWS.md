# Reviews

## 2027-01-07, after imports were added
**No bug was found.**

### What was tried
- 12,000 random scripts of up to 300 events on 2 to 4 devices, against a model written for this review
  from NOTES.md. They mixed every kind of field with imports, crashes, syncs, stale questions and the
  closing questions. Every save, refusal and list of rivals matched. Devices went offline only on a
  perfect network, where the model can tell what arrives.
- 200 `--random` runs of 1,000 lines, replayed as scripts. Each printed the same, and made up no import.
- Sums and prices at 2^63 - 1; names that look like keywords or hold `:`, `=` or `#`; emoji and odd
  spaces; CRLF and a byte order mark; empty, cut, linked and non-UTF-8 scripts; bad answers; a closed
  input, a full disk, and the program piped into itself.
- 10,000 steps with an import or a sync after each (3 seconds), 5,000 diverged stories, 100,000 saved
  items, and the network's chances at 99.

### For the owner to decide
Each of these follows a rule or a limit that's written down, but could hurt a user. The first two use
`story q at=start`, with a console and a phone.

1. **An import isn't a copy if the device has progress of its own.** The console saves the steps cave,
   lair. The phone saves one step, road, and imports the console. The ticket has both show `at=lair`.
   The phone shows a diverged story, and can't advance until the player chooses. Nothing is lost. This
   is the open question in NOTES.md, and keeping the progress looks like the safer answer.
2. **A choice and a step back can both be undone unasked.** The console saves cave, lair, and the phone
   saves road, ford, hill, cave, pit. They sync, and both show the rivals. The console chooses lair and
   goes back to cave. The phone chooses pit, and plays nothing. The merged save is `at=pit`, with no
   question, though without the step back there is one. The rule on being behind gives this, since the
   phone's route left cave after 4 steps and the console's got there in 3. But the phone passed cave
   before the two devices last synced, so rule 8 holds only if "the two parted" means the routes and
   not the devices. Is that what it means? README.md called more than that proved ("nothing that was
   played before the step can undo it").
3. **A device can spend coins that its own `show` says are gone.** Declare `story q g=100`,
   `wallet w 0` and `pays q g w`. The console saves `advance q g=0`. The phone plays `advance q g=100`,
   which changes nothing, and imports the console. It shows a balance of 0, yet `spend w 100` is
   accepted, and the merged balance is -100. This is the settled rule on a step that changes no field,
   which NOTES.md only illustrates with coins that can't be spent yet.
4. **Some allowed scripts are slow, in ways that README.md doesn't give.** With `delay=99 repeat=99` on
   three devices, 100 saves of one total with a sync after each take 39 seconds, and 1,000 were stopped
   after 100. With all three chances at 90, the 1,000 take 0.6. `wait 100000000` takes 36 seconds with
   nothing to send. These are single runs on a busy machine.

A small point of wording: NOTES.md's "alphabetical order" is by character code, so `Zoo` is listed
before `apple`.

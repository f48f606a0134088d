# Reviews

## 2027-01-08, at 8218183

One bug was found, and it's in the look of the flowers. I found no wrong election, lost nudge or panic.

### Bug: many lines that are left alone get no wash of color

- **Input.** Open the page, touch nothing, and wait for two bells. Enlarge Fig. 2 · Bombast, or save it as SVG.
- **The right answer.** All five lines are washed. README.md says that "a line that's left alone closes and is washed with color", and gives only tinkering as a reason for a line to have none.
- **What it did.** All five close, but only Moss's and Rime's are washed. Duchess's petals are bare paper, and Cinder's and Vesper's lines have no color of their own inside them. The saved file is the same. Only those two lines are washed in Figs. 1 and 3 too.
- **A plainer case.** On a fresh page give Moss 32 teeth and Rime 16, and then touch nothing for two bells. Fig. 2 · Vesper has five closed lines, and no wash anywhere.

The tests pass because they read each line's `fill`, which is set, and not what's painted.

### For the owner to decide

I saw each of these, and none breaks a rule in README.md.

1. **Should a nudge just before the bell count in full?** The ticket says that a press puts the planet 30° further round, but a swing takes time, and the page doesn't say when it will be cut short. Rehearse 0.1 s before the first bell, and nudge Rime clockwise: at the bell it bears 338.4° in place of 326.4°, which is only 12° more. At 0.5 s before the bell, six clockwise presses put it at 26.4°, 60° ahead, and seven put it at 266.4°, 60° *behind*. The rehearsal shows this truthfully, and the rest is made in the next term.
2. **May a phone's buttons cover a name?** At 390 x 800, set all six arms to 250 mm on a fresh page. About 4 s after the first bell, Duchess's name passes under Hurry. I didn't see this in six terms on the maker's machine.
3. **May the fixer's reports cover the Nudge buttons?** At 390 x 800 one short report is clear of them. Call the fixer for three planets in a row, and the reports cover both buttons and the planets' tabs until they go.

### What I tried

The page was the built site in Chromium. The fixer and the names were also run in tests that aren't committed.

- **The proved rules, against a separate model.** 1,400 random steps at 1440 x 900 and 390 x 800, through 29 bells: nudges by key and button, piles of them, gears, arms, wheels, Unrig, every pace, the slider, the fixer and the count, with frames of 16 to 900 ms. After each step, the places, the board, the rehearsal and the forecast's winner agreed. The model was rigged from the words of the fixer's reports, so those were right too.
- **Input.** A minute of random keys in real time, quick taps, Caps Lock, keys while Rules is open, and a nudge and a rehearsal in mid-drag, by mouse and by finger.
- **The fixer.** 2,000 races with 3 to 12 s to go, on random rigs and on packs that were nudged together. It gave up only against packs, and only with 5 s or less to go, as README.md allows.
- **Names.** 39 random rigs with nudges, in the large lettering. None overlapped another or the crown.
- **The rest.** An election in which nobody votes, three saved files, and 60 reigns in a row, with no slowing.

I didn't listen to the bell, or try another browser or a screen reader.

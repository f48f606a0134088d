# Reviews

## 2027-01-08, at 8218183

One bug was found, and it's in the look of the flowers. I found no wrong election, lost nudge or panic.

### Bug: many lines that are left alone get no wash of color

- **Input.** Open the page, touch nothing, and wait for two bells. Enlarge Fig. 2 · Bombast, or save it as SVG.
- **The right answer.** All five lines are washed. README.md says that "a line that's left alone closes and is washed with color", and gives only tinkering as a reason for a line to have none.
- **What it did.** All five close, but only Moss's and Rime's are washed. Duchess's petals are bare paper, and Cinder's and Vesper's lines have no color of their own inside them. The saved file is the same. Only those two lines are washed in Figs. 1 and 3 too.
- **A plainer case.** On a fresh page give Moss 32 teeth and Rime 16, and then touch nothing for two bells. Fig. 2 · Vesper has five closed lines, and no wash anywhere.

The tests pass because they read each line's `fill`, which is set, and not what's painted.

### For the owner to decide

I saw each of these, and none breaks a rule in README.md.

1. **Should a nudge just before the bell count in full?** The ticket says that a press puts the planet 30° further round, but a swing takes time, and the page doesn't say when it will be cut short. Rehearse 0.1 s before the first bell, and nudge Rime clockwise: at the bell it bears 338.4° in place of 326.4°, which is only 12° more. At 0.5 s before the bell, six clockwise presses put it at 26.4°, 60° ahead, and seven put it at 266.4°, 60° *behind*. The rehearsal shows this truthfully, and the rest is made in the next term.
2. **May a phone's buttons cover a name?** At 390 x 800, set all six arms to 250 mm on a fresh page. About 4 s after the first bell, Duchess's name passes under Hurry. I didn't see this in six terms on the maker's machine.
3. **May the fixer's reports cover the Nudge buttons?** At 390 x 800 one short report is clear of them. Call the fixer for three planets in a row, and the reports cover both buttons and the planets' tabs until they go.

### What I tried

The page was the built site in Chromium. The fixer and the names were also run in tests that aren't committed.

- **The proved rules, against a separate model.** 1,400 random steps at 1440 x 900 and 390 x 800, through 29 bells: nudges by key and button, piles of them, gears, arms, wheels, Unrig, every pace, the slider, the fixer and the count, with frames of 16 to 900 ms. After each step, the places, the board, the rehearsal and the forecast's winner agreed. The model was rigged from the words of the fixer's reports, so those were right too.
- **Input.** A minute of random keys in real time, quick taps, Caps Lock, keys while Rules is open, and a nudge and a rehearsal in mid-drag, by mouse and by finger.
- **The fixer.** 2,000 races with 3 to 12 s to go, on random rigs and on packs that were nudged together. It gave up only against packs, and only with 5 s or less to go, as README.md allows.
- **Names.** 39 random rigs with nudges, in the large lettering. None overlapped another or the crown.
- **The rest.** An election in which nobody votes, three saved files, and 60 reigns in a row, with no slowing.

I didn't listen to the bell, or try another browser or a screen reader.

## 2027-01-08, a second review, at 7699817

This one looked where the first didn't: zooming, other sizes of window, sound, and long sittings. It found three small bugs, all in the layout, and no wrong election, lost flower or panic. The code is unchanged, so the first review's bug and questions are still open.

### Bug: on a phone, a second tap on Zoom in zooms back out

- **Input.** At 390 x 800, tap the sheet's + button twice, without moving the finger.
- **The right answer.** The sheet goes to 2 and then 4 times its size, as it does at 1440 x 900. A button that's pressed twice shouldn't undo its own work.
- **What it did.** The first tap zooms to 2 times, moves + 72 pixels to the left, and puts Show all exactly where it was. So the second tap goes back to the whole sheet, and four taps give 2, 1, 2, 1. It's the same on a tablet at 768 x 1024.

### Bug: in a window half as wide as a laptop's screen, the names can't be read

- **Input.** Open the page at 683 x 650, which is about half of a 1366 x 768 screen.
- **The right answer.** The names can be read without zooming, as they can on a phone with less room, where they're 12 pixels high. The ticket wants to be able to tell whose name is whose, though it names only two sizes.
- **What it did.** The sheet is 283 pixels across, and the names are 3.9 pixels high, which is only a smudge. They're 5.1 pixels at 768 x 730, 5.5 at 800 x 600, and 7.3 at 768 x 1024.

### Bug: on a tablet held sideways, there's a hole under the title

- **Input.** Open the page at 1024 x 768, with no rehearsal.
- **The right answer.** "Rig the race" comes straight after the title, as it does on a phone, and the line down their left side is unbroken.
- **What it did.** There are 203 pixels of bare paper between them, with that line missing. The hole is 247 pixels at 960 x 900, and 77 at 844 x 390. At 683 x 650 it's 163, and pushes the forecast's winner to the bottom edge of the screen.

### For the owner to decide

I saw each of these, and none breaks a rule in README.md.

1. **Should a pinch that starts on a planet rig the race?** On a fresh page at 390 x 800, paused, put one finger on Vesper and another on bare paper, and spread them by about 40 pixels each. The sheet doesn't zoom. Vesper's arm goes from 110 to 210 mm, and the forecast turns from Bombast to Vesper, with no undo but Unrig. The same pinch on bare paper zooms. Planets and names take about a fifth of the middle of that sheet.
2. **Should the Nudge buttons be on a phone's first screen in a rehearsal?** That's where the ticket wants to nudge. At 390 x 800 the lanes push the buttons down to 886 pixels, so they take a scroll. The sheet and the forecast's winner are on the first screen, as it asks.
3. **Is eight seconds enough for a long report from the fixer?** Against planets in a pack, one report had over 80 words, and there's no way to bring it back.
4. **Should a phone held sideways show the whole of an enlarged flower?** At 844 x 390 it opens scrolled to its buttons, with over half of the flower out of view.

### What I tried

All of it was on the built site, in Chromium.

- **Sizes.** About twenty windows, from 320 x 568 to 1440 x 900, over half of them in a rehearsal too, and the flower's and the count's dialogs at three of them. At 360, 375, 390 and 412 pixels wide, 72 nudges never moved the Nudge buttons.
- **Input.** Pinches, swipes, a double click on a planet, and the zoom buttons by finger, mouse and key. Keys such as Ctrl+C and Command+F rightly did nothing to the machine.
- **Sound.** By its measured signal, the bell rings once for each election and on being turned on, without clipping. It doesn't ring for a rehearsal, or while it's off.
- **The fixer, earlier in a term.** 60 races with 14 to 40 s to go, against planets nudged into packs of two to six. Its planet was crowned every time, and the longest search took 2.5 s.
- **Pencil names.** 1,368 rehearsed moments on the maker's machine and on ten rigs, at both sizes. None overlapped another, or ran off the sheet.
- **A long sitting.** 720 reigns, which is eight hours. Every flower was kept, and the page's scripts held 41 MB. A frame took about half as long again as at the start, in a headless browser.
- **Names for a screen reader.** Every control has one in Chromium's accessibility tree.

I didn't try another browser, a real phone or a real screen reader.

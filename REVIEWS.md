# Reviews

## 2027-01-09, at a145fa2

**No bug found.**

### What was tried

All of it was on the built page, in Chromium.

- Every setting of the first two passages, with "Round to tens" off and on. Each list's years, chances and gaps matched a separate calculation, written from README.md's rules and the curve's points.
- About 8,500 states of the crab's trench, reached by random moves, ticks, slides and buttons, some with a sample held and about 700 in conflict. The ranges, strain, marks, ways out, chances and lengths all matched it. So did "pushed", apart from item 5 below.
- Dragging the stray shell to the bottom by mouse or finger, at six widths from 320 to 1280. Letting go outside a chart, two mouse buttons at once, and dragging with the page's text selected.
- Pressing a button, a "Use" box or Tab while a sample is held. Guessing while guesses are running. Leaving the page and coming back, and reloading it.

No other browser or screen reader was tried, and slow/every_trench.stet wasn't run again.

### For the owner to decide

None of these breaks a rule in SPEC.md or README.md, but each could trouble a reader.

1. **Some years stay exact with "Round to tens" on.** A lab result of 600 ± 20 reads AD 1280–1309, 7 unlikely years, AD 1317–1350, though the ticket rounds every end. It happens at 12% of the wiggly curve's settings, and a line says why. This is README.md's open question.
2. **Chances that are read aloud can add up to 101%.** With the switch on, 613 ± 10 reads 31%, 37% and 33%. Each is the nearest percent, and the page doesn't explain the total. Six settings do this.
3. **Just short of a conflict, the page sounds surest.** Press "Down a burrow", and set the stray shell's lab result to 868. It's dated AD 1312–1313, and "100% before AD 1350". At 867 it's a conflict, and the page puts the same shell in "AD 1414 at the earliest". Both follow from the limit of three standard errors, and at 868 both passages warn of strain.
4. **The ending keeps its date during a conflict.** After "A later shell", the fourth and fifth passages give no estimate, and the ending still reads "Very likely in AD 1326–1353". That's the undisturbed trench's answer, but only the smaller words under it say so.
5. **"Pushed" can be nearly a year out,** since it compares two mean years that are already rounded. On a fresh page, move the stray shell down one layer. The coconut reads "Pushed 10 years later", though its exact mean has moved 9.1 years, which is under the ten that it takes.
6. **A "Use" box can move from under the mouse.** In a window 970 to 1100 wide, untick one and click again in the same spot. The rows' words have wrapped, so the second click misses, and the sample stays set aside. It never hit another sample's box, and it doesn't happen at 1280.

## 2027-01-09, a second review, at efa9200

**No bug found.** This one looked where the first didn't.

### What was tried

The page was the built one, in Chromium. Its figures were compared with a new, separate calculation.

- The third passage's ranges and totals, and 20,000 single guesses. Every pin and verdict was right, the years followed the hills, and none was impossible. Thirty quick presses of "Guess 1,000 times" made exactly 30,000.
- All 606 trenches of six samples that are one radiocarbon year short of a conflict. Their ranges, their chances before AD 1350 and the lengths of all 15 pairs matched, and every one warned of strain.
- About 860 random steps in the crab's trench, on six screens: two taps, two fingers, a canceled touch, a pen, the wheel during a drag, the keys, and turning the screen. After each, the fourth and fifth passages had the same order, and the right ranges and chances.
- Tapping every button, switch and box on five touch screens, scrolling by a finger on the year's line, pinch zoom, larger text, high contrast and printing.
- A processor slowed six times. A slider's step typically took 44 to 85 ms, and at worst 240.
- slow/every_trench.stet finds every trench sound, and the rules' 81 tests pass as JavaScript.

No other browser, real phone or screen reader was tried. Touch was emulated.

### For the owner to decide

None of these breaks a rule in SPEC.md or README.md.

1. **The stray shell can turn an answer around with no warning of strain.** Set the year to 1325, and the candlenut reads "2% before AD 1325". Set the stray shell's lab result to 949, and move it to just under the pearl shell. The candlenut now reads 62%, and the verdict is still "The layers and the lab agree", since the lowest agreement is 60.6%. The fourth passage does say "Pushed 30 years earlier", but the fifth gives no sign.
2. **Hills can flatten or vanish while a sample is held.** In a window 965 wide, hold the stray shell just under the pearl shell. The candlenut's words fill its row, and it has no hill until the drop. On a phone 320 or 360 wide, a strip can shrink from 51 pixels to 6. If a phone is turned upright while a sample is held, that row keeps its old width and runs off the screen.
3. **A "Use" box moves from under a finger too,** so the first review's point 6 isn't only about windows 970 to 1100 wide. After "A later shell", unticking the stray shell, as the verdict suggests, moves its box by up to 62 pixels on a phone 390 wide, and up to 129 on one 320 wide. In 144 tries, a second tap never set another sample aside.
4. **The year's line can't be seen in high contrast, or in a print without backgrounds.** Only its label is left above the fifth passage's trench, and its legend loses one or both keys. In that print, the samples' names are pale gray, and a row can be split between two pages. The figures are still right.
5. **Large text runs off a narrow screen.** With the browser's text at 24 pixels in a window 390 wide, press "Down a burrow". "under 1% before AD 1350" runs off the right edge, and the page scrolls sideways. At 320 wide, 20 pixels is enough, and at 24 the "Use" boxes overlap the ranges. From 768 wide, text of up to 32 pixels fits.

# Reviews

## 2027-01-09, at a145fa2

**No bug found.**

### What was tried

All of it was on the built page, in Chromium.

- Every setting of the first two passages, with "Round to tens" off and on. Each list's years, chances and gaps matched a separate calculation, written from README.md's rules and the curve's points.
- About 8,500 states of the crab's trench, reached by random moves, ticks, slides and buttons, some with a sample held and about 700 in conflict. The ranges, strain, marks, ways out, chances and lengths all matched it. So did "pushed", apart from item 5 below.
- Dragging the stray shell to the bottom by mouse or finger, at six widths from 320 to 1280. Letting go outside a chart, two mouse buttons at once, and dragging with the page's text selected.
- Pressing a button, a "Use" box or Tab while a sample is held. Guessing while guesses are running. Leaving the page and coming back, and reloading it.

No other browser or screen reader was tried, and slow/every_trench.stet wasn't run again.

### For the owner to decide

None of these breaks a rule in SPEC.md or README.md, but each could trouble a reader.

1. **Some years stay exact with "Round to tens" on.** A lab result of 600 ± 20 reads AD 1280–1309, 7 unlikely years, AD 1317–1350, though the ticket rounds every end. It happens at 12% of the wiggly curve's settings, and a line says why. This is README.md's open question.
2. **Chances that are read aloud can add up to 101%.** With the switch on, 613 ± 10 reads 31%, 37% and 33%. Each is the nearest percent, and the page doesn't explain the total. Six settings do this.
3. **Just short of a conflict, the page sounds surest.** Press "Down a burrow", and set the stray shell's lab result to 868. It's dated AD 1312–1313, and "100% before AD 1350". At 867 it's a conflict, and the page puts the same shell in "AD 1414 at the earliest". Both follow from the limit of three standard errors, and at 868 both passages warn of strain.
4. **The ending keeps its date during a conflict.** After "A later shell", the fourth and fifth passages give no estimate, and the ending still reads "Very likely in AD 1326–1353". That's the undisturbed trench's answer, but only the smaller words under it say so.
5. **"Pushed" can be nearly a year out,** since it compares two mean years that are already rounded. On a fresh page, move the stray shell down one layer. The coconut reads "Pushed 10 years later", though its exact mean has moved 9.1 years, which is under the ten that it takes.
6. **A "Use" box can move from under the mouse.** In a window 970 to 1100 wide, untick one and click again in the same spot. The rows' words have wrapped, so the second click misses, and the sample stays set aside. It never hit another sample's box, and it doesn't happen at 1280.

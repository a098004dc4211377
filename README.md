# One Shell, Several Dates

A page that shows why radiocarbon dates are ranges, through one meal in a Polynesian shell midden. The island, the samples and the calibration curve are invented.

1. **The curve.** Drag a lab result across the wiggly curve, and watch it split into separate periods.
2. **The sea.** Take seawater's old carbon off a shell until it matches a nut from the same meal.
3. **The layers.** Use the order of five samples to trim their ranges, and guess years to see why that works.
4. **The crab.** Drag a stray shell down the trench to strain the sequence, or break it.
5. **The questions.** Ask the crab's trench whether a meal was before some year, and how long lay between two.

The first two can round their years to tens, for reading aloud.

Everything works by mouse, finger or keyboard, whose focus ring has a contrast of at least 3 to 1 in the light look and the dark. Nothing is saved or sent.

It's written in Stet, whose pages are experimental. It has only been tried in Chromium.

    stet run --watch    # serves it at http://127.0.0.1:8080, and needs Node 22.15 or later
    stet test --scripts
    stet prove
    stet build slow/every_trench.stet && tmp/every_trench
    stet release        # writes the site to site/dist

In site/src, rules/ has the model and its claims, rules/proofs/ has the longer lemmas, parts/ has the charts, and passages/ has the story.

## The rules that it keeps

- Reported ranges are whole years, and likely periods are never merged across an unlikely gap.
- Layer order never permits a deeper sample to be younger.
- If no dates satisfy the order, the page reports the conflict and gives no combined estimate.
- Whatever the year, a deeper sample never shows a lower chance of being before it than a higher sample does. Moving the year later never lowers a chance.
- Every reported length is a whole number of years, never negative, that some set of dates in order really gives. Likely lengths are never merged across an unlikely gap.
- In a conflict, neither question gets a number or a hill.
- No combined date is ever shown as the answer of a trench that's in conflict.
- "Pushed" appears only for a move of at least ten years, and its figure is within half a year of that move.
- Pressing a "Use" box twice in the same spot leaves the trench as it was.
- Rounding to tens never leaves out a likely year. With it off, no year is rounded.
- No period or span reads "100% chance" unless it's certain.

The brief leaves some words open, so the page decides them, and a note at its end gives the reader its method.

- A year is **possible** if the curve is within three standard errors of the measurement there. So that's where a conflict begins. Without a limit, no order could ever be refused.
- The **likely** years are the likeliest ones that hold 95% of the chance. Even one unlikely year is a gap.
- Two layers may share a year, so their ranges may overlap.
- In a stack, a likely year is dropped if no likely years of the other layers fit with it. So a combined range can hold as little as 92.7%.
- A sample is **strained** if its agreement with its own measurement is under 60%.
- A sample is **pushed** exactly when the stray shell moves its unrounded mean year by ten years or more. The figure is the size of that move to the nearest year, with a half going up.
- Periods and gaps are drawn to scale, however short.
- A period, or a span of lengths, reads "100% chance" only if it holds every possible year or length. Otherwise what would round to 100% reads "over 99% chance", whether or not years are rounded to tens.

**Round to tens** is one switch, shown in the first two passages. It starts off, and stays as it's set through every drag, slide and button. While it's on, in the list under each of those two charts:

- A period's first year goes down to a multiple of ten, and its last year goes up to one. A multiple of ten stays as it is.
- If that would leave no year between two periods, the two years beside their gap stay exact, and a line under the list says so. Their other ends are still rounded.
- A period's chance is that of all the years now in it, and a gap counts the years between the periods as they're written.
- The first passage's heading counts the years as written, and calls them "years" and not "likely years".
- The charts, the sea's verdict, the later passages and the ending don't change.

In a conflict:

- A **clashing group** is some of the samples in use that can't be put in their trench order, but could be without any one of them. A sample is marked "In conflict" exactly when it belongs to at least one.
- The verdict's reason explains one clashing group.
- Its last sentence gives the **ways out**, from the top down. They're all the samples in use whose setting aside, with no other change, would end the conflict.
- The marks and the verdict follow a held sample and the slider, as the dates do.
- The page never sets a sample aside by itself.
- The ending's answer is always the undisturbed trench's, and always says so. Exactly while the crab's trench is in conflict, even with a sample held, a sentence above the answer says that that trench gives none.

In the questions:

- They're asked of the crab's trench as it stands, even while a sample is held. The year and the two chosen samples stay when it changes.
- Both answers come from all the sets of possible dates that keep the order of all the samples in use. A set's weight is the product of its years' weights, and unlikely years count too.
- A sample's **chance** of being before a year leaves out that year itself, and goes to the nearest whole percent. It reads "0%" only if no set has the sample earlier, and "100%" only if every set has. Otherwise what would round to those reads "under 1%" or "over 99%".
- A sample that's set aside has no chance and no hill.
- A **length** is the higher sample's year less the deeper one's, within one set of dates, and may be 0. It takes two different samples that are in use.
- The **likely lengths** are the likeliest ones that hold 95% of the chance. They're picked and listed as one sample's years are, but never rounded to tens.
- If any sample is strained, both answers are given with a warning.
- In a conflict, one sentence takes the place of both answers, whichever samples are chosen. The trench is drawn with no hills, and the controls still work.

On the screen, at every width from 320 up:

- A "Use" box that's ticked or unticked stays where it is, within 2 pixels. It keeps to its row's corner, and the page scrolls as the rows above it change. In a window so tall that the page can't scroll that far, it gains some blank room at one end.
- With the browser's text at up to 24 pixels, the page doesn't scroll sideways, and no words are cut off or lie over others. Where enlarged text leaves no room beside the soil, a sample's years go under its name.
- The trench's rows keep their heights while a sample is held, or it would jump between places. A row's hills give way to its words, and words that outgrow the whole row are shrunk until the drop.

In high contrast, and in a print with or without backgrounds:

- The year's line and every legend's keys show, and each key looks like the hills that it stands for. "On its own" has two, since those hills are solid alone and dashed behind the years in order.
- In a print, the samples' names and the ending are as dark as the story, and no row or chart is split between pages.

## What's proved

Each year or length has a **weight**, which says how likely it is. A year is possible for a sample if the sample's own measurement gives it any weight. The size of the weights is only tested, and so is what the page draws and says. The rules below are proved whatever their size.

**One sample**

- Its periods have every likely year and no other. They're whole years, in order, with at least a year between any two, and the gaps that are listed are the years between them.
- The likely years hold at least 95% of the weight. A year is likely exactly when the likelier ones hold less than that.
- A period's percentage is within half a point of its share of the weight.
- A period, or a span of lengths, is certain exactly when it has every possible year or length. A certainty is written "100%", and no other chance is.

**Rounding to tens**

- Each period stays one period, and keeps all of its years. So no likely year is left out, and there's still at least a year between any two periods.
- Each first year goes to the nearest multiple of ten at or below it, and each last year to the nearest at or above it. The only exceptions are the two years beside a gap that this would close, which stay exact.
- The weights don't change, and with rounding off, neither do the periods.

**A stack,** in the third passage, the fourth and the ending

- It gets a combined estimate exactly when some choice of possible years keeps its order.
- Every sample then has at least one period, with at least a year between any two.
- A year is reported exactly when it's likely, and the other layers have likely years that fit the order with it. No reported year is one that the sample's measurement or the order rules out.
- A deeper sample's reported years neither start nor end later than those of any sample above it.

**The crab's trench**

- Each sample has a row, in the trench's order. If the samples in use fit that order, they're dated together as a stack, and each row has its own sample's estimate. A sample that's set aside has no estimate, and no effect on the others' dates.
- If they don't fit, no row has an estimate. A row is marked as in conflict exactly when its sample belongs to some clashing group.
- A sample is a way out exactly when there's a conflict, and the other samples in use would fit without it.
- Every conflict has a reason, whose samples really can't be put in order. If no sample is listed twice, as on this page, they're a clashing group and are all marked.
- Of two estimates that are compared, there's a push exactly when their unrounded mean years are at least ten years apart. Its figure goes the way of the move, and is its size to the nearest year, with a half going up. Choosing the two estimates is only tested.
- Working out the rows always finishes and never crashes, for up to 19 samples with lab ages from 0 to 50,000. The page has six, and checks those limits as it runs.

**The two questions**

- There are answers exactly when the samples in use fit their order. Then every sample in use has a chance, and any two different ones have at least one likely length. No other sample or pair has an answer.
- A chance is "impossible" exactly when no set of dates in order has the sample earlier than the year, and "certain" exactly when every set has. Those are written "0%" and "100%", and no other chance is.
- A deeper sample never has a lower chance than a higher one, and a later year never has a lower chance than an earlier one. That holds after rounding.
- A length has some weight exactly when some set of dates in order gives it. So every reported length is really given by one, and none is negative.
- The spans have every likely length and no other, shortest first, with at least a year between any two. "Likely" is the same rule as for one sample's years.
- Working out an answer never crashes, within the same limits as the rows.

**The guessing game**

- A guess is counted as fitting, and kept, exactly when it makes no deeper sample younger. Otherwise one of its layers is marked as too young.
- Given a fair random number, each year is guessed in proportion to its weight, so a year that's ruled out is never guessed.

These rules hold for every result that's worked out. That the work finishes, or never crashes, is proved only where a rule says so.

## What's only tested

- **A sample's own weights:** the curve, the bell around a measurement, the limit of three standard errors and the error of the sea's correction. The page's own figures were compared with a separate calculation.
- **A stack's weights,** and so which of its possible years are the likely ones. They're compared with a model that lists every history, and with a plain calculation on real measurements and on 19 layers.
- **The size of each chance, and the weight of each length,** and so which lengths are the likely ones. They're compared with the model that lists every history, and with the owner's figures. In every trench, the chances at every 25th year are checked against the samples' hills, each pair's average length against the two average years, and that no length runs off the axis. `stet test` tries 300 of those trenches.
- **How much a combined range holds.** slow/every_trench.stet tries all 540,000 trenches that a reader can make, and finds at least the 92.7% that the page promises in each. It takes a few minutes, so `stet test` tries 3,000 of them.
- **That every conflict has a way out.** It does in all of those trenches, since the five samples other than the stray shell fit in any order. If new data made one that hadn't, the verdict would end "Setting aside just one sample wouldn’t end the conflict."
- **The switch "Round to tens":** that it's one setting, and changes only the two lists and the first heading. At every setting of both passages, the rounded periods and their chances are compared with a plain calculation, which also shows that none runs off the curve.
- **That the first prompt is true.** The likely years are those where the curve is closest to the band's middle, at every setting.
- **Strain, and that a push compares the right two estimates:** the sample's with the stray shell and without it. In each trench, every push, and every lack of one, is checked against how far the sample's chance has moved.
- **All that the page draws and says,** including the names and years in a conflict's verdict, the warning about strain, the ending's sentence about a conflict, and that moving, ticking and sliding change the trench and its answers as they should. Page tests read back the ranges and the drawings, and cover dragging, touch, the keys, interrupted gestures and narrow screens.
- **The focus rings.** test/focus_rings.mjs measures each control's ring from pictures, in both looks and at two widths. At the end of a slider's track, Stet's look cuts off one side of the ring, which isn't counted.
- **That a pressed control stays put.** test/steady_controls.mjs presses every box, switch and button in each layout, and the "Use" boxes in very tall windows too.
- **That every word can be read.** test/large_text.mjs uses the whole page in each layout, with text of 16, 20 and 24 pixels, and measures where each word is. It only knows the fonts that are installed where it runs.
- **High contrast and printing.** test/contrast_and_print.mjs finds the line and the keys in pictures, in both looks. For a print, those are of the screen with the print's styles and no backgrounds. The words' colors and the page breaks are read from real PDFs, on four sizes of paper.

That the undisturbed trench has no conflict is tested, and checked as the page runs.

## Stet's parts

It uses the look, the icons and extra/sortable. It leaves extra/data_table, since the trench's rows are drawings whose order is the point, and mustn't be sorted or filtered. It leaves widgets/tabs, since its choices change one figure and don't swap panels. A sample is chosen from the browser's own select, since six plain names need neither widgets/combobox's typing nor widgets/menus' markup.

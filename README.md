# One Shell, Several Dates

This web page shows why a radiocarbon date is a range of years, or several ranges. Researchers would share it with the residents of a Polynesian island, so it expects no science of its readers. It follows one meal in a **midden**, which is a mound of shells, bones and ash from past meals. The island, the samples and all of the numbers are invented.

It runs in the browser with no server, and it saves and sends nothing. It's written in Stet, whose pages are experimental.

## Open it

You need Stet, and Node 22.15 or later. Run this in the project's folder, and open http://127.0.0.1:8080.

    stet run --watch

1. Scroll to "What lies deeper came first". The candlenut reads "On its own: AD 1277–1298, 1328–1352 or 1384–1405".
2. Press "Use the layer order". The candlenut now reads "AD 1326–1353".
3. Scroll on to "One shell out of place", and press "Down a burrow". The candlenut there reads "AD 1391–1398" and "Pushed 55 years later".

## The page and its words

The page has five **passages** and an ending.

1. **The curve.** A lab measures a sample's radiocarbon age, and a wiggly **calibration curve** turns that into calendar years. The reader drags the result across the curve. The years' chances are drawn as **hills**, and each run of likely years is listed as a **period**.
2. **The sea.** Seawater's old carbon makes a shell look too old. The reader takes years off until it matches a nut from the same meal.
3. **The layers.** A **trench** dug through the midden shows five samples, one above another. This is the **undisturbed trench**. Samples that are dated together, in their order, are a **stack**, and each then gets a **combined estimate**. A guessing game shows why that trims their ranges.
4. **The crab.** **The crab's trench** is a copy with a sixth sample, the **stray shell**, which a crab's burrow may have moved. The reader can move any sample, change the stray shell's result, or untick "Use" to **set a sample aside**. The others are **in use**, and they make its stack. A sample is **held** while it's being moved. If no dates fit the order, there's a **conflict**.
5. **The questions.** The reader asks the crab's trench whether a meal was before some year, and what **length** of time lay between two meals.

## The rules

### These must always hold

- Every reported year or length is a whole number, and likely ones are never merged across an unlikely gap.
- Layer order never permits a deeper sample to be younger.
- A conflict is always reported, and that trench gets no combined estimate. Neither question gets a number or a hill, and no date is ever shown as its answer.
- A deeper sample never shows a lower chance of being before a year than a higher sample does. Moving the year later never lowers a chance.
- Every reported length is one that some set of dates in order really gives, so none is negative.
- A chance reads "100%" only if it's certain, and "0%" only if it's impossible. What would only round to those reads "over 99%" or "under 1%".
- Rounding to tens never leaves out a likely year. With it off, no year is rounded.
- "Pushed" appears only for a move of at least ten years, and its figure is within half a year of that move.
- Pressing a "Use" box twice in the same spot leaves the trench as it was.

SPEC.md leaves the rest open, so the page decides it. A note at the page's end gives the reader its method.

### Dates

- A year is **possible** for a sample if the curve there is within three standard errors of its measurement. Without such a limit, there could never be a conflict. A possible year's **weight** says how well it suits the measurement.
- The **likely** years are the likeliest ones that hold 95% of the weight. Even one unlikely year is a gap. Periods and gaps are drawn to scale, however short they are.
- A period, rounded or not, is certain only if it holds every possible year.
- Two layers may share a year, so their ranges may overlap.
- In a stack, a likely year is dropped if no likely years of the other layers fit with it. So a combined range can hold as little as 92.7%.
- A sample is **strained** if the years that the order leaves it suit its measurement less than 60% as well as its own years do.
- A sample is **pushed** exactly when the stray shell moves its unrounded mean year by ten years or more. The figure goes to the nearest year, with a half going up in size.
- The dates, marks, verdict and answers of the crab's trench always follow what's on the screen, even while a sample is held or the slider moves.

### Rounding to tens

"Round to tens" is one switch, which the first two passages both show, for reading years aloud. It starts off, and no other control changes it. It affects only the lists under those two charts, and the first passage's heading.

- A period's first year goes down to a multiple of ten, and its last year goes up to one. A multiple of ten stays as it is.
- If that would leave no year between two periods, just the two years beside their gap stay exact, and a line under the list says so.
- A period's chance is that of all the years now in it. The gaps and the heading count the years as they're written, and the heading says "years" in place of "likely years".

### Conflicts

- A **clashing group** is some of the samples in use that can't be put in their trench order, but could be without any one of them. A sample is marked "In conflict" exactly when it belongs to at least one.
- The verdict under the trench gives a **reason**, which explains one clashing group. Its last sentence lists the **ways out**, from the top down. They're all the samples in use whose setting aside, with no other change, would end the conflict. The page never sets one aside by itself.
- The ending's answer is always the undisturbed trench's, and always says so. Exactly while the crab's trench is in conflict, a sentence above the answer says that that trench gives none.

### The two questions

- Both answers come from all the sets of possible dates that keep the order of all the samples in use. A set's weight is the product of its years' weights, and unlikely years count too.
- A sample's chance of being before a year leaves out that year itself, and goes to the nearest whole percent. It's impossible if no set has the sample earlier, and certain if every set has. A sample that's set aside has no chance and no hill.
- A length is the higher sample's year less the deeper one's, within one set of dates, and it may be 0. It takes two different samples that are in use. Spans of likely lengths are picked and listed as one sample's periods are, but they're never rounded to tens.
- If any sample is strained, both answers come with a warning.
- In a conflict, one sentence takes the place of both answers, whichever samples are chosen. The trench is still drawn, and the controls still work.
- The year and the two chosen samples stay as they are when the trench changes.

### On the screen and on paper

- Everything works by mouse, finger or keyboard, at every width from 320 pixels up. The focus ring has a contrast of at least 3 to 1, in the light look and the dark.
- A "Use" box stays within 2 pixels of where it was pressed. It keeps to its row's corner, and the page scrolls as the rows above it change. If the window is too tall for that, the page gains some blank room at one end.
- With the browser's text at up to 24 pixels, the page doesn't scroll sideways, and no words are cut off or lie over others. Where there's no room beside the soil, a sample's years go under its name.
- The rows keep their heights while a sample is held, or it would jump between places. A row's hills give way to its words, and words that outgrow the whole row are shrunk until the drop.
- In high contrast, and in a print with or without backgrounds, the year's line and every legend's keys show, and each key looks like its hills. "On its own" has two keys, since those hills are solid alone and dashed behind a combined estimate.
- In a print, the samples' names and the ending are as dark as the story, and no row or chart is split between pages.

## Limits that a reader could meet

- Chances can add up to 101%, since each is rounded on its own. With "Round to tens" on, 613 ± 10 reads 31%, 37% and 33%.
- The page sounds surest just short of a conflict, though it warns of strain. After "Down a burrow", a result of 868 dates the stray shell to AD 1312–1313. At 867 there's a conflict, whose reason puts it in AD 1414 at the earliest.
- The stray shell can turn an answer around with no warning of strain. With a result of 949, just under the pearl shell, it takes the candlenut's chance of being before AD 1325 from 2% to 62%. Only the fourth passage mentions the push.
- While a sample is held, a row's hills can flatten on a phone, and can shrink to nothing in a window 965 wide. They come back at the drop.
- If a phone is turned upright while a sample is held, that row keeps its old width and runs off the screen.
- At 320 wide with 24-pixel text, a chart's handle hides the part of the curve that it meets.
- The page has only been tried in Chromium, with touch and high contrast emulated. No real phone, printer or screen reader has been tried.

## What's proved

These rules are proved for any weights. The size of the weights is only tested, and so is what the page draws and says. The rules hold for every result that's worked out. That the work finishes, or never crashes, is proved only where a rule says so.

**One sample**

- Its periods have every likely year and no other. They're whole years, in order, with at least a year between any two, and the listed gaps are the years between them.
- The likely years hold at least 95% of the weight. A year is likely exactly when the likelier ones hold less than that.
- A period's percentage is within half a point of its share of the weight. A period, or a span of lengths, is certain exactly when it has every year or length that has any weight.
- Rounding to tens moves each end just as the rules above say. So each period keeps all of its years, and no gap is closed. The weights don't change, and with rounding off, neither do the periods.

**A stack**

- It gets a combined estimate exactly when some choice of possible years keeps its order. Every sample then has at least one period, with at least a year between any two.
- A year is reported exactly when it's likely, and the other layers have likely years that fit the order with it. No reported year is one that the sample's measurement or the order rules out.
- A deeper sample's reported years neither start nor end later than those of any sample above it.

**The crab's trench**

- Each sample has a row, in the trench's order. If the samples in use fit that order, they're dated as a stack, and each row has its own sample's estimate. A sample that's set aside has no estimate, and no effect on the others' dates.
- The rows report a conflict exactly when the samples in use don't fit, and then no row has an estimate. The marks and the ways out are exactly those that the rules above describe. Every conflict has a reason, whose samples are a clashing group and are all marked.
- Of two estimates that are compared, there's a push exactly when their unrounded mean years are at least ten years apart. Its figure goes the way of the move, and is its size to the nearest year.
- Working out the rows always finishes and never crashes, for up to 19 samples with lab ages from 0 to 50,000. The page has six, and checks those limits as it runs.

**The two questions**

- There are answers exactly when the samples in use fit their order. Then every sample in use has a chance, and any two different ones have at least one likely length. No other sample or pair has an answer.
- A chance is impossible exactly when no set of dates in order has the sample earlier than the year, and certain exactly when every set has. Here and for periods, those are written "0%" and "100%", and no other chance is.
- A deeper sample never has a lower chance than a higher one, and a later year never has a lower chance than an earlier one. That holds after rounding.
- A length has some weight exactly when some set of dates in order gives it. The spans have every likely length and no other, shortest first, with at least a year between any two.
- Working out an answer never crashes, within the same limits as the rows.

**The guessing game**

- A guess is counted as fitting, and kept, exactly when it makes no deeper sample younger. Otherwise one of its layers is marked as too young.
- Given a fair random number, each year is guessed in proportion to its weight, so a year that's ruled out is never guessed.

## What's only tested

- **A sample's own weights** come from the curve, the bell around a measurement, the limit of three standard errors and the error of the sea's correction. The page's figures were compared with a separate calculation.
- **A stack's weights, the size of each chance and the weight of each length** are compared with a model that lists every set of dates. So which years and lengths are the likely ones is only tested. The weights are also compared with a plain calculation on up to 19 layers, and the answers with the owner's figures.
- **All 540,000 trenches that a reader can make** are tried by slow/every_trench.stet. `stet test` tries the rows of 3,000 and the answers of 300.
  - Every combined range holds at least 92.7%.
  - Every conflict has a way out. If new data made one that hadn't, the verdict would end "Setting aside just one sample wouldn’t end the conflict."
  - A push compares the right two estimates, which are the sample's with the stray shell and without it.
  - The chances at every 25th year agree with the samples' hills, each pair's average length agrees with their average years, and no length runs off the axis.
- **Strain** is tested on examples, and so is which clashing group a reason explains.
- **At every setting of the first two passages,** the rounded periods and their chances match a plain calculation, and none runs off the curve. The likely years are those where the curve is closest to the band's middle, as the first prompt says.
- **All that the page draws and says** is only tested, including the verdicts, the warnings, the ending and what each control changes. Page tests read back the words and the drawings, and cover dragging, touch, the keys, interrupted gestures and narrow screens.
- **The rules about the screen and paper** are measured in Chromium by the scripts in test/.
  - focus_rings.mjs measures each control's ring from pictures. Stet's look cuts off one side of the ring at the end of a slider's track, and that side isn't counted.
  - steady_controls.mjs checks that each box, switch and button stays put when it's pressed.
  - large_text.mjs measures where each word is. It only knows the fonts that are installed where it runs.
  - contrast_and_print.mjs finds the line and the keys in pictures of the screen, using a print's styles for paper. It reads the words' colors and the page breaks from real PDFs.
- **The undisturbed trench has no conflict.** That's also checked as the page runs.

These commands run all of the checks. The last takes several minutes.

    stet prove --thorough
    stet test --thorough --scripts
    stet build slow/every_trench.stet && tmp/every_trench

`stet release` writes the finished site to site/dist.

## Where the code is

site/src/rules/ has the calculations and their claims, and its proofs/ folder has the longer lemmas.

| Files | Their job |
|-|-|
| midden.stet | It lists what the researchers found. |
| curve.stet, calibration.stet | They date one sample. |
| periods.stet, chances.stet, rounding.stet | They define the periods and chances that are reported. |
| stack.stet | It dates the samples in use together. |
| sequence.stet, order.stet, weighing.stet | They do a stack's sums, on bare layers of weights. |
| clashes.stet | It works out a conflict's marks, reason and ways out. |
| review.stet, strain.stet, pushing.stet | They give each sample in the crab's trench its row. |
| questions.stet, earlier.stet, lengths.stet | They answer the two questions. |
| guessing.stet | It runs the guessing game. |

site/src/passages/ tells the story, in wiggles.stet, seawater.stet, layers.stet, stray.stet, asking.stet and ending.stet. site/src/parts/ has the charts and controls that they're built from, and the state that they share, which is in crab_trench.stet and tens.stet. site/style.css explains the layouts, and imports a sheet for each part of the page from site/styles/.

Tests lie beside the code that they test. Page tests share their steps in site/src/reader.tests, and the rules' tests share their trenches in trenches.tests.

Some checks look like copies of the code, and have to stay apart from it, so that one slip can't change both. They are the spec functions, the filters that are written out in claims, the calculations in trench_checks.stet and histories.tests, `walked` and `plain_weights`.

## Stet's parts

The page uses Stet's look, its icons and extra/sortable. It leaves extra/data_table, since the trench's rows are drawings whose order is the point, and mustn't be sorted or filtered. It leaves widgets/tabs, since its choices change one figure and don't swap panels. A sample is chosen from the browser's own select, since six plain names need neither widgets/combobox's typing nor widgets/menus' markup.

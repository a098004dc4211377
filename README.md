# One Shell, Several Dates

A page that shows why radiocarbon dates are ranges, through one meal in a Polynesian shell midden. The island, the samples and the calibration curve are invented.

1. **The curve.** Drag a lab result across the wiggly curve, and watch it split into separate periods.
2. **The sea.** Take seawater's old carbon off a shell until it matches a nut from the same meal.
3. **The layers.** Use the order of five samples to trim their ranges, and guess years to see why that works.
4. **The crab.** Drag a stray shell down the trench to strain the sequence, or break it.

Everything works by mouse, finger or keyboard. Nothing is saved or sent.

It's written in Stet, whose pages are experimental. It has only been tried in Chromium.

    stet run --watch    # serves it at http://127.0.0.1:8080, and needs Node 22.15 or later
    stet test
    stet prove
    stet release        # writes the site to site/dist

In site/src, rules/ has the model and its claims, parts/ has the charts, and passages/ has the story.

## The rules that it keeps

- Reported ranges are whole years, and likely periods are never merged across an unlikely gap.
- Layer order never permits a deeper sample to be younger.
- If no dates satisfy the order, the page reports the conflict and gives no combined estimate.

The brief leaves some words open, so the page decides them, and tells its reader at the end.

- A year is **possible** if the curve is within three standard errors of the measurement there. Without a limit, no order could ever be refused.
- The **likely** years are the likeliest ones that hold 95% of the chance. Even one unlikely year is a gap.
- Two layers may share a year, so their ranges may overlap.
- In a stack, a likely year is dropped if no likely years of the other layers fit with it. So a combined range can hold a little less than 95%.
- A sample is **strained** if its agreement with its own measurement is under 60%.

## What's proved

These hold for whatever weights the years are given, in calls that return.

- A lone sample's periods have every likely year and no other. They're whole years, in order, with at least a year between any two. The likely years hold at least 95% of the weight, and would hold less without the lightest of them.
- A stack gets a combined estimate exactly when some choice of possible years keeps its order. Otherwise no row of the crab's trench has one.
- In a combined estimate, every sample has a period, and its periods are separate and have only likely years. Each of those years is in some full set of dates that keeps the order.
- A deeper sample's reported years neither start nor end later than those of any sample above it.
- The guessing game keeps no guess that makes a deeper sample younger.

Dropping likely years from a stack can't leave a layer with none, by an argument in rules/sequence.stet. That isn't proved. It's checked on every call, and the call would panic.

## What's only tested

- The weights themselves, which use floating point: the curve, the bell around a measurement, the sea's correction and the weighing of a stack. A stack's weights, and which years it finally reports, are compared with a model that lists every history. The page's own figures were compared with a separate calculation.
- The percentages, strain, the "pushed" years, and which samples a conflict names. If several groups of samples clash, only one is named at a time.
- That each row gets its own sample's estimate, and all that the page draws and says. Page tests read back the ranges and the drawings, and cover dragging, touch, the keys, interrupted gestures and narrow screens.

## Stet's parts

It uses the look, the icons and extra/sortable. It leaves extra/data_table, since the trench's rows are drawings whose order is the point, and mustn't be sorted or filtered. It leaves widgets/tabs, since its choices change one figure and don't swap panels.

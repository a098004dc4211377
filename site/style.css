/* Each sheet has one part of the page, and ends with what changes for it in a narrower window.
   The widths are in rem, so a reader who enlarges the text gets the narrower layouts sooner.

     over 60rem    Two columns, with a passage's story and controls beside its figure.
     up to 60rem   One column.
     up to 40rem   The soil is narrow, with each sample's name under its picture.
     up to 34rem   Periods are listed down the page, and a chart labels fewer years.
     under 20rem   The soil goes above the years. It takes enlarged text to make a phone this narrow.

   Two columns can be tight too. Up to 75rem, a chart's handle moves out of the curve's way, and up
   to 70rem, the notes in the crab's trench go under the years.

   The order of the imports matters, since the later of two equally specific rules wins. So Stet's
   look comes first, a shared part comes before the passages that use it, and print.css is last. */
@import "stet/look";
@import "./styles/opening.css";
@import "./styles/passage.css";
@import "./styles/chart.css";
@import "./styles/trench.css";
@import "./styles/summary.css";
@import "./styles/guesses.css";
@import "./styles/stray.css";
@import "./styles/asking.css";
@import "./styles/ending.css";
@import "./styles/print.css";

@palette { color: #0b7480; gray: warm }

/* Orange is always what the lab measured, and lagoon blue is always calendar years. */
:root {
  --font-heading: "Iowan Old Style", "Palatino Linotype", Palatino, Georgia, "Liberation Serif", serif;
  --radius: 10px;
  --sand: light-dark(#faf4e8, #111c21);
  --sheet: light-dark(#fffdf8, #18262d);
  --ink: light-dark(#1e3036, #ece6d8);
  --soft-ink: light-dark(#56656a, #a9b5b6);
  --hairline: light-dark(#e6dcc8, #2d3f47);
  --lab: light-dark(#c44a14, #ff9a62);
  --lagoon: light-dark(#0b7480, #58c9d0);
  --driftwood: light-dark(#94896f, #8d948d);
  --alarm: light-dark(#b3261e, #ff8f87);
  --caution: light-dark(#8a5a00, #f2c14e);
  --page-width: min(74rem, 100% - 2 * clamp(1rem, 4vw, 3rem));
}

body { margin: 0; background: var(--sand); color: var(--ink) }
h1, h2, h3 { font-family: var(--font-heading); font-weight: 600; color: inherit }

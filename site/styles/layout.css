/* The frame of the page, as every screen has it. screens.css says what each kind then changes. */

.school {
  /* A hall's columns over its rows. */
  --hall-shape: 24 / 14;
  --pad-height: min(4.5rem, 14dvh);

  /* In rem, that's 2.2 for the header, 1.5 for the advice, 5 for the slate, 2 for the buttons and 3.3
     for the padding and the gaps, with 0.3 to spare. */
  --above-and-below: 14.3rem;

  /* The stage is as wide as it can be while those still fit. */
  --stage-width: max(36rem, (100dvh - var(--above-and-below)) * var(--hall-shape));
  display: grid;
  grid-template-columns: minmax(0, var(--stage-width));
  justify-content: center;
  align-content: start;
  gap: 0.6rem 1rem;
  min-height: 100dvh;
  padding: 0.6rem 1rem;
  background: radial-gradient(ellipse at top, #33284f, var(--night) 70%);
  color: var(--paper);
  outline: none;
}

.school > header {
  grid-column: 1 / -1;
  display: flex;
  flex-wrap: wrap;
  align-items: center;
  justify-content: space-between;
  gap: 0.4rem 1rem;
}

h1 {
  margin: 0;
  font: italic 700 1.8rem/1.2 var(--font-heading);
  color: var(--gold);
}

main {
  display: grid;
  grid-template-columns: minmax(0, 1fr);
  align-content: start;
  gap: 0.5rem;
}

.stage {
  --caption-margin: 4cqw;
  position: relative;
  container-type: inline-size;
  overflow: clip;
  border-radius: 14px;
  box-shadow: 0 0 0 2px #5b4c78, 0 12px 32px #0007;
  outline: none;
  user-select: none;
}

/* It's in the middle, unless it has to move over to leave 14rem for the clock and the bumps. Its right
   edge starts at the middle, from where the caption goes on for half the stage, less its margin. */
.banner {
  position: absolute;
  bottom: 0;
  right: 50%;
  translate: min(50%, 50cqw - var(--caption-margin) - 14rem);
  display: flex;
  align-items: center;
  gap: 0.8rem;
  padding: 0.3rem 0.4rem 0.25rem 1rem;
  border-radius: 12px 12px 0 0;
  background: var(--night);
  font-weight: 700;
  white-space: nowrap;
}

.banner button:not(.primary) { background: #4a3d61 }

.coach {
  display: grid;
  place-items: center;
  min-height: 1.5rem;
  margin: 0;
  font: italic 1.15rem/1.2 var(--font-heading);
  text-align: center;
}

/* This lies over the row of stone under the floor, which is one of the hall's 14 rows. */
.caption {
  position: absolute;
  inset: auto var(--caption-margin) 0;
  display: flex;
  align-items: center;
  gap: 1.2rem;
  height: calc(100% / 14);
  font-size: 0.9rem;
  font-variant-numeric: tabular-nums;
  white-space: nowrap;
}

.caption h2 { flex: 1; margin: 0; font: 700 1.2em var(--font-heading); letter-spacing: 0.02em }
.caption p { display: flex; align-items: center; gap: 0.35rem; margin: 0 }
.caption .late { color: #ff9a90 }

.toolbar { display: flex; flex-wrap: wrap; justify-content: center }
.toolbar button { color: var(--paper) }

.camera { --pan-start: 0%; --pan-limit: 0% }

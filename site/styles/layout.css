/* The frame of the page. */

.school {
  /* The stage is as wide as it can be while the slate still fits under it. */
  --stage-width: max(36rem, (100dvh - 15.5rem) * 24 / 14);
  display: grid;
  grid-template-columns: minmax(0, var(--stage-width)) 16.5rem;
  justify-content: center;
  align-content: start;
  gap: 0.6rem 1rem;
  min-height: 100dvh;
  padding: 0.6rem 1rem;
  background: radial-gradient(ellipse at top, #33284f, var(--night) 70%);
  color: var(--paper);
  outline: none;
}

.school > header {
  grid-column: 1 / -1;
  display: flex;
  flex-wrap: wrap;
  align-items: center;
  justify-content: space-between;
  gap: 0.4rem 1rem;
}

h1 {
  margin: 0;
  font: italic 700 1.8rem/1.2 var(--font-heading);
  color: var(--gold);
}

main {
  display: grid;
  grid-template-columns: minmax(0, 1fr);
  align-content: start;
  gap: 0.5rem;
}

.stage {
  position: relative;
  overflow: clip;
  border-radius: 14px;
  box-shadow: 0 0 0 2px #5b4c78, 0 12px 32px #0007;
  outline: none;
  user-select: none;
}

.banner {
  position: absolute;
  top: 0;
  left: 50%;
  translate: -50%;
  display: flex;
  align-items: center;
  gap: 0.8rem;
  padding: 0.25rem 0.4rem 0.3rem 1rem;
  border-radius: 0 0 12px 12px;
  background: var(--night);
  font-weight: 700;
  white-space: nowrap;
}

.coach {
  display: grid;
  place-items: center;
  min-height: 1.5rem;
  margin: 0;
  font: italic 1.15rem/1.2 var(--font-heading);
  text-align: center;
}

/* This lies over the row of stone under the floor, which is one of the hall's 14 rows. */
.caption {
  position: absolute;
  inset: auto 4% 0;
  display: flex;
  align-items: center;
  gap: 1.2rem;
  height: calc(100% / 14);
  font-size: 0.9rem;
  font-variant-numeric: tabular-nums;
  white-space: nowrap;
}

.caption h2 { flex: 1; margin: 0; font: 700 1.2em var(--font-heading); letter-spacing: 0.02em }
.caption p { display: flex; align-items: center; gap: 0.35rem; margin: 0 }
.caption .late { color: #ff9a90 }

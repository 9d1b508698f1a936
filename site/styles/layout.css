/* The frame of the page. */

.school {
  /* The stage is as wide as it can be while the slate still fits under it. */
  --stage-width: max(36rem, (100dvh - 14.3rem) * 24 / 14);
  --pad-height: min(4.5rem, 14dvh);
  display: grid;
  grid-template-columns: minmax(0, var(--stage-width)) 16.5rem;
  justify-content: center;
  align-content: start;
  gap: 0.6rem 1rem;
  min-height: 100dvh;
  padding: 0.6rem 1rem;
  background: radial-gradient(ellipse at top, #33284f, var(--night) 70%);
  color: var(--paper);
  outline: none;
}

.school > header {
  grid-column: 1 / -1;
  display: flex;
  flex-wrap: wrap;
  align-items: center;
  justify-content: space-between;
  gap: 0.4rem 1rem;
}

h1 {
  margin: 0;
  font: italic 700 1.8rem/1.2 var(--font-heading);
  color: var(--gold);
}

main {
  display: grid;
  grid-template-columns: minmax(0, 1fr);
  align-content: start;
  gap: 0.5rem;
}

.stage {
  position: relative;
  container-type: inline-size;
  overflow: clip;
  border-radius: 14px;
  box-shadow: 0 0 0 2px #5b4c78, 0 12px 32px #0007;
  outline: none;
  user-select: none;
}

/* It's in the middle, unless it has to move over to leave 14rem for the clock and the bumps. */
.banner {
  position: absolute;
  bottom: 0;
  right: 50%;
  translate: min(50%, 46cqw - 14rem);
  display: flex;
  align-items: center;
  gap: 0.8rem;
  padding: 0.3rem 0.4rem 0.25rem 1rem;
  border-radius: 12px 12px 0 0;
  background: var(--night);
  font-weight: 700;
  white-space: nowrap;
}

.banner button:not(.primary) { background: #4a3d61 }

.coach {
  display: grid;
  place-items: center;
  min-height: 1.5rem;
  margin: 0;
  font: italic 1.15rem/1.2 var(--font-heading);
  text-align: center;
}

/* This lies over the row of stone under the floor, which is one of the hall's 14 rows. */
.caption {
  position: absolute;
  inset: auto 4% 0;
  display: flex;
  align-items: center;
  gap: 1.2rem;
  height: calc(100% / 14);
  font-size: 0.9rem;
  font-variant-numeric: tabular-nums;
  white-space: nowrap;
}

.caption h2 { flex: 1; margin: 0; font: 700 1.2em var(--font-heading); letter-spacing: 0.02em }
.caption p { display: flex; align-items: center; gap: 0.35rem; margin: 0 }
.caption .late { color: #ff9a90 }

.toolbar { display: flex; flex-wrap: wrap; justify-content: center }
.toolbar button { color: var(--paper) }

.camera { --pan-start: 0%; --pan-limit: 0% }

.help { width: min(48rem, 100vw - 2rem); max-width: none; background: var(--paper); color: var(--ink) }
.help h2 { font-size: 1.6rem; font-style: italic; outline: none }
.help ul { display: grid; align-content: start; gap: 0.7rem; margin: 0; padding-left: 1.1rem; font-size: 0.95rem }

/* The register goes under the game. */
@media (max-width: 58rem) {
  .school { grid-template-columns: minmax(0, var(--stage-width)) }
}

/* A tablet leaves room for its taller buttons, and for two lines of advice. */
@media (pointer: coarse) {
  .school { --stage-width: max(36rem, (100dvh - 13.6rem - var(--pad-height)) * 24 / 14) }
}

@media (max-width: 40rem), (pointer: coarse) and (max-width: 58rem) {
  h1 { font-size: 1.5rem }
  .toolbar button { padding-inline: 0.5rem; font-size: 0.85rem }
}

/* A phone shows the whole hall until Wren moves. Then it shows as little as five eighths, and follows
   her. The stage has whatever height the rest leave it. */
@media (max-width: 40rem) and (orientation: portrait), (max-width: 40rem) and (height > 30rem) {
  .school { --pad-height: min(4.5rem, 10dvh); padding: 0.375rem }
  .school > header { justify-content: center; gap: 0 }

  .stage {
    --banner-height: 0rem;
    container-type: size;
    display: flex;
    align-items: center;
    width: 100%;
    aspect-ratio: 15 / 14;
    max-height: max(15rem, 100dvh - 15.7rem - var(--pad-height));
    padding-bottom: var(--banner-height);
    background: #3a2f4d;
  }

  .camera {
    --pan-start: 50cqw;
    --pan-limit: min(0%, 100cqw - 100%);
    flex: none;
    width: min(100cqw, 100cqh * 24 / 14);
    margin-inline: auto;
    transition: width 0.2s linear, translate 0.2s linear;
  }

  .camera.following { width: min(160cqw, 100cqh * 24 / 14) }

  /* The banner has a row of its own, under the hall and the caption. */
  .stage:has(.banner) { --banner-height: 1.7rem }
  .banner { right: 0; translate: none; justify-content: center; width: 100%; padding: 0; border-radius: 0; font-size: 0.85rem }
  .banner button { height: var(--banner-height); min-height: 0; padding-block: 0 }
  .caption { bottom: var(--banner-height); gap: 0.7rem; font-size: 0.72rem }
  .coach { min-height: 2.4rem; font-size: 1rem }
}

/* On a phone that's on its side, the hall fills the screen and the buttons lie under it. */
@media (max-height: 30rem) and (orientation: landscape), (width > 40rem) and (max-height: 40rem) and (pointer: coarse) {
  .school { grid-template-columns: minmax(0, 1fr); padding: 0.5rem }
  .school > main { order: -1 }
  .stage { order: -2; justify-self: center; width: min(100%, 72dvh * 24 / 14) }
  .pad { order: -1 }
  /* It covers the hall's name, and leaves the clock and the bumps. */
  .banner { inset: auto auto 0 0; translate: none; gap: 0.3rem; padding: 0 0.3rem 0 0.6rem; border-top-left-radius: 0; font-size: 0.75rem }
  .banner button { height: 1.5rem; min-height: 0; padding: 0 0.5rem; font-size: inherit }
  .caption { gap: 0.7rem; font-size: 0.7rem; line-height: 1.2 }
}

/* If it's wide enough, the advice and the slate go beside the hall. slate.css has this query too. */
@media (width > 40rem) and (max-height: 30rem), (width > 40rem) and (max-height: 40rem) and (pointer: coarse) {
  main {
    grid-template:
      "stage coach" 1fr
      "stage slate" auto
      "pad pad" auto
      / minmax(0, calc((100dvh - 1.5rem - var(--pad-height)) * 24 / 14)) minmax(16rem, 1fr);
  }

  .stage { grid-area: stage; align-self: start; width: 100% }
  .coach { grid-area: coach; font-size: 1rem }
  .slate { grid-area: slate }
  .pad { grid-area: pad }
}

/* What each kind of screen changes in layout.css. A screen gets at most one of three layouts:

   Layout        Such as     The screen is
   Wide          1280 × 800  over 58rem wide, and not short
   Upright       390 × 800   up to 40rem wide, and not short
   On its side   844 × 340   short

   Short means up to 30rem high, and wider than it is high. A touch screen that's over 40rem wide is
   short up to 40rem high. What's left, such as a tablet at 768 × 1024, has layout.css as it is, with
   the register under the game. */

/* --- Sizes, whichever the layout --- */

/* A touch screen has taller buttons. In rem, the rest is 2.75 for the header, 2.75 for two lines of
   advice, 5 for the slate and 3.3 for the padding and the gaps, less 0.2 of padding that can be lost. */
@media (pointer: coarse) {
  .school { --above-and-below: calc(13.6rem + var(--pad-height)) }
}

/* The header is smaller where it would be cramped. */
@media (width <= 40rem), (width <= 58rem) and (pointer: coarse) {
  h1 { font-size: 1.5rem }
  .toolbar button { padding-inline: 0.5rem; font-size: 0.85rem }
}

/* --- Wide: the register is beside the game --- */

@media (width > 58rem) and (height > 40rem), (width > 58rem) and (height > 30rem) and (not (pointer: coarse)) {
  .school { grid-template-columns: minmax(0, var(--stage-width)) 16.5rem }
}

/* --- Upright: the camera follows Wren --- */

@media (width <= 40rem) and (orientation: portrait), (width <= 40rem) and (height > 30rem) {
  .school { --pad-height: min(4.5rem, 10dvh); padding: 0.375rem }
  .school > header { justify-content: center; gap: 0 }

  /* It has whatever height the buttons and the rest leave it. In rem, the rest is 4.55 for the header's
     two rows, 2.4 for the advice, 5.9 for the slate and 2.85 for the padding and the gaps. */
  .stage {
    --banner-height: 0rem;
    container-type: size;
    display: flex;
    align-items: center;
    width: 100%;
    aspect-ratio: 15 / 14;
    max-height: max(15rem, 100dvh - 15.7rem - var(--pad-height));
    padding-bottom: var(--banner-height);
    background: #3a2f4d;
  }

  /* It shows the whole hall until she moves, and then as few as 15 of its 24 columns. */
  .camera {
    --pan-start: 50cqw;
    --pan-limit: min(0%, 100cqw - 100%);
    --widest: 100cqw;
    flex: none;
    width: min(var(--widest), 100cqh * var(--hall-shape));
    margin-inline: auto;
    transition: width 0.2s linear, translate 0.2s linear;
  }

  .camera.following { --widest: 160cqw }

  /* The banner has a row of its own, under the hall and the caption. */
  .stage:has(.banner) { --banner-height: 1.7rem }
  .banner { right: 0; translate: none; justify-content: center; width: 100%; padding: 0; border-radius: 0; font-size: 0.85rem }
  .banner button { height: var(--banner-height); min-height: 0; padding-block: 0 }
  .caption { bottom: var(--banner-height); gap: 0.7rem; font-size: 0.72rem }
  .coach { min-height: 2.4rem; font-size: 1rem }
}

/* --- On its side: the hall is at the top, with the buttons straight under it --- */

@media (height <= 30rem) and (orientation: landscape), (width > 40rem) and (height <= 40rem) and (pointer: coarse) {
  .school { grid-template-columns: minmax(0, 1fr); padding: 0.5rem }

  /* The header goes under the game. */
  main { grid-row: 1 }
  .stage { grid-area: stage }
  .coach { grid-area: coach }
  .slate { grid-area: slate }
  .pad { grid-area: pad }

  /* This moves nothing. It has these painted last, so that Take's glow falls behind them. */
  .coach, .slate { order: 1 }

  /* It covers the hall's name, and leaves the clock and the bumps. */
  .banner { inset: auto auto 0 0; translate: none; gap: 0.3rem; padding: 0 0.3rem 0 0.6rem; border-top-left-radius: 0; font-size: 0.75rem }
  .banner button { height: 1.5rem; min-height: 0; padding: 0 0.5rem; font-size: inherit }
  .caption { gap: 0.7rem; font-size: 0.7rem; line-height: 1.2 }

  /* With no room beside the hall, the advice and the slate are a scroll away. */
  @media (width <= 40rem) {
    main { grid-template-areas: "stage" "pad" "coach" "slate" }
    .stage { justify-self: center; width: min(100%, 72dvh * var(--hall-shape)) }
  }

  /* Otherwise they're beside it. The hall leaves the buttons their height, and 1.5rem for the padding
     and one gap. */
  @media (width > 40rem) {
    main {
      grid-template:
        "stage coach" 1fr
        "stage slate" auto
        "pad pad" auto
        / minmax(0, calc((100dvh - 1.5rem - var(--pad-height)) * var(--hall-shape))) minmax(16rem, 1fr);
    }

    .stage { align-self: start; width: 100% }
    .coach { font-size: 1rem }

    /* The terms have a row to themselves. `main` makes these outrank slate.css. */
    main .slate { grid-template-columns: repeat(4, minmax(0, 1fr)); gap: 0.3rem; padding: 0.4rem }
    main .term :is(svg, kbd) { display: none }
    main :is(.total, .speedometer) { grid-column: span 2 }
  }
}

.slate {
  display: grid;
  grid-template-columns: repeat(4, minmax(0, 1fr)) 6.2rem minmax(0, 1.4fr);
  align-items: center;
  gap: 0.5rem;
  padding: 0.45rem 0.9rem 0.45rem 0.5rem;
  border: 4px solid #9a6438;
  border-radius: 14px;
  background: var(--slate);
  user-select: none;
}

small, .term b, .total b { display: block; line-height: 1.15 }
small { font-size: 0.78rem; color: #d5e6df }
b { font-size: 1.5rem; color: var(--weight); font-variant-numeric: tabular-nums; white-space: nowrap }

.term, .free {
  position: relative;
  display: flex;
  align-items: center;
  justify-content: center;
  gap: 0.3rem;
  height: 3.6rem;
  border-radius: 8px;
  text-align: center;
}

/* A swipe still scrolls, but a second finger doesn't turn a tap into a pinch. */
.term { background: #ffffff1c; cursor: pointer; touch-action: pan-y }
.term:hover { background: #ffffff33 }
.term svg { min-width: 0; width: 2.2rem; height: 3.1rem; overflow: visible }
.term kbd { position: absolute; right: 3px; bottom: 3px; color: #d5e6df; border-color: #ffffff55 }
.free { border: 1.5px dashed #ffffff38; font-size: 0.78rem; color: #a3bdb4 }

.total { text-align: center }
.total b { font-size: 1.9rem }

.speedometer { --weight: var(--safe); display: grid; gap: 0.25rem }
.speedometer.fast { --weight: #ff9a90 }
.speedometer p { display: flex; justify-content: space-between; align-items: baseline; margin: 0; line-height: 1.1 }
.speedometer b { font-size: 1.15rem }

.track {
  position: relative;
  height: 8px;
  border-radius: 4px;
  background: linear-gradient(var(--safe), var(--safe)) no-repeat #b5534e;
}

.needle { position: absolute; top: -4px; width: 4px; height: 16px; margin-left: -2px; border-radius: 2px; background: #fff }

/* This is for a narrow screen. screens.css arranges the slate where it's beside the hall. */
@media (max-width: 40rem) {
  .slate { grid-template-columns: repeat(4, minmax(0, 1fr)) 4.4rem; gap: 0.3rem; padding: 0.4rem }
  .term, .free { height: 3rem }
  .term svg, .term kbd { display: none }
  .term b, .total b { font-size: 1.35rem }
  .speedometer { grid-column: 1 / -1; grid-template-columns: 5.2rem 1fr auto; align-items: center; gap: 0.7rem }
}

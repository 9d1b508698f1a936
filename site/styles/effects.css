/* Passing effects. Those that move are styled as they end, so they're hidden if motion is reduced. */

.halo { --ring: #22a45d; fill: var(--ring); fill-opacity: 0.14; stroke: var(--ring); stroke-width: 2.5 }
.halo.fast { --ring: #e5372b; stroke-width: 4; stroke-dasharray: 9 7 }

.ripple {
  fill: none;
  stroke: #fff;
  stroke-width: 4;
  opacity: 0;
  transform-box: fill-box;
  transform-origin: center;
  animation: ripple 0.45s ease-out;
}

.spark { fill: var(--gold); translate: 0 -84px; scale: 0; animation: spark 0.8s ease-out }

.bubble { fill: #fff; font-size: 14px; animation: pop 0.25s ease-out }

.scene :is(.bump, .name-tape) { stroke: var(--ink); stroke-linejoin: round; paint-order: stroke }
.scene .name-tape { fill: var(--paper); font-size: 13px; stroke-width: 3 }
.scene .bump { fill: var(--unsafe); font-size: 30px; stroke-width: 6; animation: pop 0.2s ease-out }

@keyframes ripple { from { scale: 0.3; opacity: 1 } }
@keyframes spark { from { translate: 0 -10px; scale: 1.6 } }
@keyframes pop { from { scale: 0.4; opacity: 0 } }

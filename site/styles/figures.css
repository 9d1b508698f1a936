/* How people and things move. Each limb is drawn with its joint at the origin. */

.arm { rotate: -12deg; transition: rotate 0.2s }
:is(.held, .spread) .arm { rotate: -55deg }

.wren { transition: scale 0.18s }
.wren.flipped { scale: 1 -1 }
.scarf { animation: flutter 0.4s ease-in-out infinite alternate }
.running .leg { --swing: 38deg; animation: swing 0.16s ease-in-out infinite alternate }

.pull { translate: 0 -58px; scale: 1.2; transition: translate 0.2s }
.pull.below { translate: 0 58px }

.floating { --swing: 5deg; transform-origin: 0 -26px; animation: swing 1.9s ease-in-out infinite alternate }
.floating .leg { --swing: 16deg; animation: swing 0.7s ease-in-out infinite alternate }
.floating .arm { rotate: -100deg; animation: wave 0.8s ease-in-out infinite alternate }
.floating.dizzy { transform-origin: 0 0; animation: tumble 2s ease-out }
:is(.floating, .running) .far .leg { animation-direction: alternate-reverse }

.seated { animation: sit 0.5s cubic-bezier(0.3, 1.6, 0.6, 1) }
.seated .arm { animation: cheer 0.3s ease-in-out 6 alternate }

.reach {
  fill: #fff6;
  stroke: var(--ink);
  stroke-width: 1.5;
  stroke-dasharray: 5 5;
}

@keyframes swing { from { rotate: calc(-1 * var(--swing)) } to { rotate: var(--swing) } }
@keyframes flutter { to { transform: skewY(-14deg) } }
@keyframes wave { to { rotate: -60deg } }
@keyframes cheer { from { rotate: -110deg } to { rotate: -150deg } }
@keyframes tumble { to { rotate: 720deg } }
@keyframes sit { from { translate: 0 -22px } }

@media (prefers-reduced-motion: reduce) {
  .school * { animation: none !important }
}

/* The hall, and what's fixed in it. */

.scene {
  display: block;
  width: 100%;
  height: auto;
  background: #f3dfb4;
}

.scene text {
  text-anchor: middle;
  font-weight: 700;
  fill: var(--ink);
}

.inked {
  stroke: var(--ink);
  stroke-width: 1.6;
  stroke-linecap: round;
  stroke-linejoin: round;
}

:is(.tag, .plaque) > :not(text) {
  fill: var(--weight);
  stroke: var(--ink);
  stroke-width: 1.6;
  stroke-linejoin: round;
}

.tag text { font-size: 14px }
.plaque text { font-size: 15px }

.gate .gap { fill: #fff; opacity: 0.2 }
.gate .leaf { fill: #b87a45; stroke: #5c3a24; stroke-width: 3; transition: scale 0.25s }
.gate.glazed .leaf { fill: #bfe6f7d0; stroke: #4a3d61 }
.gate.open .leaf { scale: 0.1 1 }
.gate .plaque { transition: opacity 0.25s }
.gate.open .plaque { --weight: var(--safe); opacity: 0.75 }

.breeze {
  fill: none;
  stroke: #fff;
  stroke-width: 2.5;
  stroke-linecap: round;
  stroke-dasharray: 46 114;
  animation: blow 2s linear infinite;
}

@keyframes blow { to { stroke-dashoffset: -160 } }

.desk text { font-size: 11.5px }
.desk .card { fill: var(--paper) }
.desk.wanted .card, .pointer { fill: var(--gold) }
.desk.taken .card { fill: #c4f0d2 }
.pointer { animation: point 0.5s ease-in-out infinite alternate }

@keyframes point { to { translate: 0 -7px } }

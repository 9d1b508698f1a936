/* The hall, and what's fixed in it. */

.scene {
  display: block;
  width: 100%;
  height: auto;
  background: var(--wall);
}

.hall-form_room { --wall: #f3dfb4; --panel: #d9b380 }
.hall-music_room { --wall: #f2d2cc; --panel: #d3a09b }
.hall-library { --wall: #d3dfbd; --panel: #a9b98e }
.hall-cloister { --wall: #b4d3e2; --panel: #94b3c4 }
.hall-gymnasium { --wall: #f5e6a8; --panel: #a5c7b4 }
.hall-kitchen { --wall: #f5d5b0; --panel: #d6a582 }
.hall-belfry { --wall: #d9cde8; --panel: #b1a1c9 }
.hall-laboratory { --wall: #c3e5da; --panel: #92c2b5 }
.hall-observatory { --wall: #9097cc; --panel: #7a7fb5 }

.paneling { fill: var(--panel) }
.sky { fill: #6cbcf0 }
.cog { animation: tumble 60s linear infinite }

.blackboard rect { fill: #3d6158; stroke: #b8844f; stroke-width: 6 }
.scene .blackboard text { fill: #f4f7ee; font: italic 19px var(--font-heading) }
.scene .blackboard .heading { fill: #ffe39a; font-size: 23px; font-weight: 700 }

.scene text {
  text-anchor: middle;
  font-weight: 700;
  fill: var(--ink);
}

.inked {
  stroke: var(--ink);
  stroke-width: 1.6;
  stroke-linecap: round;
  stroke-linejoin: round;
}

:is(.tag, .plaque) > :not(text) {
  fill: var(--weight);
  stroke: var(--ink);
  stroke-width: 1.6;
  stroke-linejoin: round;
}

.tag text { font-size: 14px }
.plaque text { font-size: 15px }

/* On a phone 375 pixels wide, type of size 24 comes out just over 9 pixels high. A tag grows less
   than its type does, so that two of them still fit a tile apart. */
@media (max-width: 40rem), (max-height: 30rem), (pointer: coarse) {
  @container (width < 40rem) {
    :is(.tag, .plaque) text { font-size: 24px; translate: 0 3.5px }
    .tag > :not(text) { scale: 1.15 1.35 }
    .tag:is(.wide, .level) > :not(text) { scale: 1.55 1.35 }
    .plaque rect { scale: 1.1 1.25 }
    .plaque.wide rect { scale: 1.35 1.25 }
  }
}

.gate .gap { fill: #fff; opacity: 0.2 }
.gate .leaf { fill: #b87a45; stroke: #5c3a24; stroke-width: 3; transition: scale 0.25s }
.gate.glazed .leaf { fill: #bfe6f7d0; stroke: #4a3d61 }
.gate:is(.open, .ajar) .leaf { scale: 0.1 1 }
.gate .plaque { transition: opacity 0.25s }
.gate.open .plaque { --weight: var(--safe); opacity: 0.75 }

.breeze {
  fill: none;
  stroke: #fff;
  stroke-width: 2.5;
  stroke-linecap: round;
  stroke-dasharray: 46 114;
  animation: blow 2s linear infinite;
}

@keyframes blow {
  from { opacity: 0; transform: translateX(-30px) }
  50% { opacity: 1 }
  to { opacity: 0; transform: translateX(30px) }
}

.desk text { font-size: 11.5px }
.desk .card { fill: var(--paper) }
.desk.wanted .card, .pointer { fill: var(--gold) }
.desk.taken .card { fill: #c4f0d2 }
.pointer { animation: point 0.5s ease-in-out infinite alternate }

@keyframes point { to { translate: 0 -7px } }

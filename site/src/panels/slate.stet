// The slate under the stage, which does Wren's sum and shows how fast she's falling.
import ../art/measures { direction }
import ../art/people { Wren }
import ../art/scene { Figure }
import ../rules/arms { Arms, most_held }
import ../rules/game { gentle_speed }
import ../wording { signed }
import ./tapping

const fastest_shown = 800

pub view Slate(arms: Arms, speed: Int) {
  // Preventing the mousedown keeps the focus off the terms, so that Space still flips.
  <section
    class="slate"
    aria-label="Wren's pull"
    on.pointerdown={tapping.note_pointer(event)}
    on.pointerup={tapping.lift(event)}
    on.pointercancel={tapping.cancel(event)}
    on.mousedown.prevent={}
  >
    <Term
      label="Wren"
      weight={arms.own}
      aria-label="Flip Wren, {signed(arms.own)}"
      on.pointerdown={tapping.land(:wren, event)}
      on.click={tapping.click(:flip, event)}
    >
      <g class="wren inked" class.flipped={arms.own < 0}><Wren/></g>
    </Term>
    for slot in 0..most_held {
      if arms.held.get(slot) is some(piece) {
        <Term
          label={piece.label()}
          weight={piece.weight()}
          shortcut={slot + 1}
          aria-label="Let go of {piece.label()}, {signed(piece.weight())}"
          on.pointerdown={tapping.land(:held(slot, piece), event)}
          on.click={tapping.click(:let_go(slot), event)}
        >
          <g transform="scale({if piece.is_pupil() { 1.0 } else { 1.3 }})">
            <Figure piece={piece} mood={:happy}/>
          </g>
        </Term>
      } else {
        <div class="free">"free"</div>
      }
    }
    <div class="total {direction(arms.pull)}">
      <small>"pull"</small><b>"= {signed(arms.pull)}"</b>
    </div>
    <Speedometer speed={speed}/>
  </section>
}

view Term(label: Str, weight: Int, shortcut: Int? = none, children: view(), ...button) {
  <button class="term plain {direction(weight)}" ...>
    <svg viewBox="-26 -37 52 74" aria-hidden="true">children()</svg>
    <span><small>{label}</small><b>{signed(weight)}</b></span>
    if shortcut is some(number) { <kbd>{number}</kbd> }
  </button>
}

view Speedometer(speed: Int) {
  live motion = if speed > 0 { "falling" } else if speed < 0 { "rising" } else { "still" }

  <div class="speedometer" class.fast={speed > gentle_speed}>
    <p>"{@motion} " <b>{wording.speed(speed)}</b></p>
    <div class="track" style.background-size="{percent(gentle_speed)}% 100%">
      <div class="needle" style.left="{percent(speed)}%"></div>
    </div>
    <small>"gentle up to {wording.speed(gentle_speed)}"</small>
  </div>
}

fn percent(speed: Int) -> F64 {
  F64(speed.clamp(0, fastest_shown) * 100) / F64(fastest_shown)
}

// The slate under the stage, which does Wren's sum and shows how fast she's falling.
import ../art/measures { direction }
import ../art/people { Wren }
import ../art/scene { Figure }
import ../controls { Action, perform }
import ../rules/arms { Arms, most_held }
import ../rules/game { gentle_speed }
import ../rules/pieces { Piece }
import ../session
import ../wording { signed }

const fastest_shown = 800

// A finger that slides more pixels than this is swiping.
const longest_slide = 15.0

type Target = wren | held(slot: Int, piece: Piece)
data Touch { target: Target, x: F64, y: F64 }

// A finger sends no click while another is down, so a tap acts as its finger lifts. If the browser
// takes a swipe over to scroll the page, it cancels the touch instead.
pub view Slate(arms: Arms, speed: Int) {
  var touches = Map<Int, Touch>()
  var was_finger = false

  fn touch(target: Target, down: PointerEvent) {
    if down.touch {
      @touches[down.id] = Touch { target, x: down.client_x, y: down.client_y }
    }
  }

  fn lift(up: PointerEvent) {
    began = @touches.swap_remove(up.id) else return
    slide = max((up.client_x - began.x).abs(), (up.client_y - began.y).abs())
    if slide <= longest_slide and action_for(began.target) is some(chosen) { perform(chosen) }
  }

  // A lone finger's click comes after its tap has acted. One with no count is from a keyboard.
  fn click(chosen: Action, press: PointerEvent) {
    if not @was_finger or press.click_count == 0 { perform(chosen) }
  }

  // Preventing the mousedown keeps the focus off the terms, so that Space still flips.
  <section
    class="slate"
    aria-label="Wren's pull"
    on.pointerdown={@was_finger = event.touch}
    on.pointerup={lift(event)}
    on.pointercancel={_ = @touches.swap_remove(event.id)}
    on.mousedown.prevent={}
  >
    <Term
      label="Wren"
      weight={arms.own}
      aria-label="Flip Wren, {signed(arms.own)}"
      on.pointerdown={touch(:wren, event)}
      on.click={click(:flip, event)}
    >
      <g class="wren inked" class.flipped={arms.own < 0}><Wren/></g>
    </Term>
    for slot in 0..most_held {
      if arms.held.get(slot) is some(piece) {
        <Term
          label={piece.label()}
          weight={piece.weight()}
          shortcut={slot + 1}
          aria-label="Let go of {piece.label()}, {signed(piece.weight())}"
          on.pointerdown={touch(:held(slot, piece), event)}
          on.click={click(:let_go(slot), event)}
        >
          <g transform="scale({if piece.is_pupil() { 1.0 } else { 1.3 }})">
            <Figure piece={piece} mood={:happy}/>
          </g>
        </Term>
      } else {
        <div class="free">"free"</div>
      }
    }
    <div class="total {direction(arms.pull)}">
      <small>"pull"</small><b>"= {signed(arms.pull)}"</b>
    </div>
    <Speedometer speed={speed}/>
  </section>
}

// While a finger was on a piece, that piece may have left her arms, or moved up to an earlier slot.
fn action_for(target: Target) -> Action? {
  :held(slot, piece) = target else return :flip
  held = session.played.arms.held
  :let_go(try held[..min(slot + 1, held.size)].find_last_where(other => other == piece))
}

view Term(label: Str, weight: Int, shortcut: Int? = none, children: view(), ...button) {
  <button class="term plain {direction(weight)}" ...>
    <svg viewBox="-26 -37 52 74" aria-hidden="true">children()</svg>
    <span><small>{label}</small><b>{signed(weight)}</b></span>
    if shortcut is some(number) { <kbd>{number}</kbd> }
  </button>
}

view Speedometer(speed: Int) {
  live motion = if speed > 0 { "falling" } else if speed < 0 { "rising" } else { "still" }

  <div class="speedometer" class.fast={speed > gentle_speed}>
    <p>"{@motion} " <b>{wording.speed(speed)}</b></p>
    <div class="track" style.background-size="{percent(gentle_speed)}% 100%">
      <div class="needle" style.left="{percent(speed)}%"></div>
    </div>
    <small>"gentle up to {wording.speed(gentle_speed)}"</small>
  </div>
}

fn percent(speed: Int) -> F64 {
  F64(speed.clamp(0, fastest_shown) * 100) / F64(fastest_shown)
}

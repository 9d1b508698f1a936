// Turns taps and clicks on the terms of the sum into moves.
//
// A finger sends no click while another is down, so a tap is read from the pointer's events. It
// acts as the finger lifts, unlike one on the pad, because the page can be scrolled from the slate,
// and until then a tap can't be told from a swipe.
import ../controls { Action, perform }
import ../rules/pieces { Piece }
import ../session

// A finger that slides more pixels than this is swiping.
const longest_slide = 15.0

pub type Target = wren | held(slot: Int, piece: Piece)
data Touch { target: Target, x: F64, y: F64 }

var touches = Map<Int, Touch>()
var was_finger = false

// The slate calls this at every press, so that `click` knows whether a finger made it.
pub fn note_pointer(down: PointerEvent) { @was_finger = down.touch }

pub fn land(target: Target, down: PointerEvent) {
  if down.touch {
    @touches[down.id] = Touch { target, x: down.client_x, y: down.client_y }
  }
}

pub fn lift(up: PointerEvent) {
  began = @touches.swap_remove(up.id) else return
  slide = max((up.client_x - began.x).abs(), (up.client_y - began.y).abs())
  if slide <= longest_slide and action_for(began.target) is some(chosen) { perform(chosen) }
}

// The browser cancels a touch if it takes it over to scroll the page.
pub fn cancel(taken: PointerEvent) { _ = @touches.swap_remove(taken.id) }

// A lone finger's click comes after its tap has acted. One with no count is from a keyboard.
pub fn click(chosen: Action, press: PointerEvent) {
  if not @was_finger or press.click_count == 0 { perform(chosen) }
}

// While a finger was on a piece, that piece may have left her arms, or moved up to an earlier slot.
// So this goes by what she holds now in her own attempt, and not by what the slate drew.
fn action_for(target: Target) -> Action? {
  :held(slot, piece) = target else return :flip
  held = session.played.arms.held
  :let_go(try held[..min(slot + 1, held.size)].find_last_where(other => other == piece))
}

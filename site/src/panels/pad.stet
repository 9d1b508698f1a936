// The buttons that play the game on a touch screen. Elsewhere they also say which keys to use.
import icons { Icon }
import widgets/shortcuts { KeyCaps }
import ../controls { Action, perform }
import ../rules/game { Heading }
import ../session
import ../steering

pub view Pad(can_take: Bool) {
  // Preventing the mousedown keeps the focus off the buttons, so that Space still flips.
  <div class="pad" on.mousedown.prevent={} on.contextmenu.prevent={}>
    <MoveButton label="Undo" move={:undo} class="undo" disabled={not session.can_undo}/>
    <RunButton heading={:left}><Icon name={icons.arrow_left}/></RunButton>
    <RunButton heading={:right}><Icon name={icons.arrow_right}/></RunButton>
    <MoveButton label="Let go" move={:let_go_of_last}/>
    <MoveButton label="Take" move={:grab} class.inviting={can_take}/>
    <MoveButton label="Flip" move={:flip} class="primary"/>
  </div>
}

// The empty `on.pointermove` has the button follow a pointer past its edges. Without it, a mouse
// that's let go elsewhere would leave her running (`stet doc PAGES.animation`).
view RunButton(heading: Heading, children: view()) {
  <button
    aria-label="Run {heading.name}"
    tabindex="-1"
    on.pointerdown={session.start_running("pointer {event.id}", heading)}
    on.pointermove={}
    on.pointerup={steering.release("pointer {event.id}")}
    on.pointercancel={steering.release("pointer {event.id}")}
  >
    children()
  </button>
}

// A finger sends no click while another is down, so this goes by the pointer's events. It acts as
// the finger lands, unlike a tap in the sum, because the pad can't be scrolled and so there's no
// swipe to wait for. A click that no pointer made is from a keyboard or a screen reader.
view MoveButton(label: Str, move: Action, ...button) {
  <button
    aria-label={label}
    on.pointerdown={perform(move)}
    on.click={if event.click_count == 0 { perform(move) }}
    ...
  >
    {label}
    if controls.commands.first_where(command => command.id == move) is some(command) {
      <span class="keys"><KeyCaps keys={command.keys}/></span>
    }
  </button>
}

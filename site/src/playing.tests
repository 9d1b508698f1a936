// Steps that the page's tests share.
import test_tabs { BrowserTab, css, open_blank_tab, wait }

// The simulated browser has no sound, and a test that needs Chromium for it is ten times slower.
pub fn open_muted(report: Str? = none) -> BrowserTab {
  tab = open_blank_tab()
  tab.store(:local, "sound", "false")
  tab.store(:local, "report", report)
  tab.visit("/")
  tab
}

pub fn open_phone(width: Int = 390, height: Int = 800) -> BrowserTab {
  tab = open_blank_tab()
  tab.add_touch_screen()
  tab.resize(width, height)
  tab.visit("/")
  tab
}

pub fn run(tab: BrowserTab, key: Str, time: Duration) {
  tab.key_down(key)
  wait(time)
  tab.key_up(key)
  wait(300ms)
}

// In a half-played hall, the button asks first.
pub fn start_again(tab: BrowserTab) {
  tab.click("Start again")
  tab.click(css("dialog button", text: "Start again"))
}

pub fn flip_for(tab: BrowserTab, time: Duration) {
  tab.press("space")
  wait(time)
}

// Where Wren's middle is drawn.
pub fn position(tab: BrowserTab) -> (F64, F64) {
  transform = tab.attribute(css(".player"), "transform") else panic("she has no place")
  numbers = transform["translate(".size..transform.size - 1].split(' ')
    .list()
    .filter_map(it => it.to_float())
  (numbers[0], numbers[1])
}

// From the start of the form room, this leaves her on the ceiling, holding Ada.
pub fn take_ada(tab: BrowserTab) {
  run(tab, "right", 500ms)
  flip_for(tab, 2s)
  tab.press("e")
}

pub fn rescue_ada(tab: BrowserTab) {
  take_ada(tab)
  flip_for(tab, 4s)
  run(tab, "right", 350ms)
}

pub fn words_in(tab: BrowserTab, selector: Str) -> Text { tab.texts(css(selector)).join(", ") }

// Where Wren is, and all that the caption and the slate say.
pub fn standing(tab: BrowserTab) -> Text {
  (x, y) = position(tab)
  "{x} {y}, {words_in(tab, ".desk.taken, .caption > *, .term span, .speedometer p")}"
}

// From the start of the music room, this leaves her on the ceiling, holding Dev.
pub fn take_dev(tab: BrowserTab) {
  run(tab, "right", 350ms)
  flip_for(tab, 2s)
  tab.press("e")
}

pub fn seat_ada_and_bo(tab: BrowserTab) {
  rescue_ada(tab)
  run(tab, "right", 1s)
  flip_for(tab, 2s)
  tab.press("e")
  flip_for(tab, 6s)
  run(tab, "left", 350ms)
}

pub fn finish_form_room(tab: BrowserTab) {
  seat_ada_and_bo(tab)
  run(tab, "right", 1500ms)
  flip_for(tab, 2s)
  tab.press("e")
  flip_for(tab, 3s)
  run(tab, "left", 800ms)
}

// From the music room's ceiling, where she took Dev, she dips under the beam and takes Effie.
pub fn dip_for_effie(tab: BrowserTab) {
  flip_for(tab, 700ms)
  tab.key_down("right")
  wait(900ms)
  flip_for(tab, 600ms)
  tab.key_up("right")
  wait(2s)
  tab.press("e")
}

// From where she took Dev, she fetches Effie and Finn, and all three come down at +1.
pub fn finish_music_room(tab: BrowserTab) {
  dip_for_effie(tab)
  run(tab, "right", 650ms)
  tab.press("e")
  flip_for(tab, 6s)
  run(tab, "right", 500ms)
  run(tab, "left", 2500ms)
}

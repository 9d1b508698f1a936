// Steps that the page's tests share.
import test_tabs { BrowserTab, css, open_blank_tab, wait }

// The simulated browser has no sound, and a test that needs Chromium for it is ten times slower.
pub fn open_muted(report: Str? = none) -> BrowserTab {
  tab = open_blank_tab()
  tab.store(:local, "sound", "false")
  tab.store(:local, "report", report)
  tab.visit("/")
  tab
}

pub fn open_phone(width: Int = 390, height: Int = 800) -> BrowserTab {
  tab = open_blank_tab()
  tab.add_touch_screen()
  tab.resize(width, height)
  tab.visit("/")
  tab
}

pub fn run(tab: BrowserTab, key: Str, time: Duration) {
  tab.key_down(key)
  wait(time)
  tab.key_up(key)
  wait(300ms)
}

// In a half-played hall, the button asks first.
pub fn start_again(tab: BrowserTab) {
  tab.click("Start again")
  tab.click(css("dialog button", text: "Start again"))
}

pub fn flip_for(tab: BrowserTab, time: Duration) {
  tab.press("space")
  wait(time)
}

// Where Wren's middle is drawn.
pub fn position(tab: BrowserTab) -> (F64, F64) {
  transform = tab.attribute(css(".player"), "transform") else panic("she has no place")
  numbers = transform["translate(".size..transform.size - 1].split(' ')
    .list()
    .filter_map(it => it.to_float())
  (numbers[0], numbers[1])
}

pub fn words_in(tab: BrowserTab, selector: Str) -> Text { tab.texts(css(selector)).join(", ") }

// Where Wren is, and all that the caption and the slate say.
pub fn standing(tab: BrowserTab) -> Text {
  (x, y) = position(tab)
  "{x} {y}, {words_in(tab, ".desk.taken, .caption > *, .term span, .speedometer p")}"
}

// Whether the open hall is waiting for her first move, with nothing in the way.
pub fn is_fresh(tab: BrowserTab) -> Bool {
  words_in(tab, "[role=timer]").starts_with("0:00 ")
    and words_in(tab, ".pull, .banner, [aria-current=true] .half-played, dialog") == "+4"
    and tab.is_disabled("Undo")
}

// From the start of the form room, this leaves her on the ceiling, holding Ada.
pub fn take_ada(tab: BrowserTab) {
  run(tab, "right", 500ms)
  flip_for(tab, 2s)
  tab.press("e")
}

pub fn rescue_ada(tab: BrowserTab) {
  take_ada(tab)
  flip_for(tab, 4s)
  run(tab, "right", 350ms)
}

// From Ada's desk, this leaves her on the ceiling, holding Bo.
pub fn take_bo(tab: BrowserTab) {
  run(tab, "right", 1s)
  flip_for(tab, 2s)
  tab.press("e")
}

pub fn seat_ada_and_bo(tab: BrowserTab) {
  rescue_ada(tab)
  take_bo(tab)
  flip_for(tab, 6s)
  run(tab, "left", 350ms)
}

// From Bo's desk, this leaves her on the floor with Cleo, to the right of Cleo's desk.
pub fn come_down_with_cleo(tab: BrowserTab) {
  run(tab, "right", 1500ms)
  flip_for(tab, 2s)
  tab.press("e")
  flip_for(tab, 3s)
}

pub fn finish_form_room(tab: BrowserTab) {
  seat_ada_and_bo(tab)
  come_down_with_cleo(tab)
  run(tab, "left", 800ms)
}

// From the start of the music room, this leaves her on the ceiling, holding Dev.
pub fn take_dev(tab: BrowserTab) {
  run(tab, "right", 350ms)
  flip_for(tab, 2s)
  tab.press("e")
}

// From the music room's ceiling, where she took Dev, she dips under the beam and takes Effie.
pub fn dip_for_effie(tab: BrowserTab) {
  flip_for(tab, 700ms)
  tab.key_down("right")
  wait(900ms)
  flip_for(tab, 600ms)
  tab.key_up("right")
  wait(2s)
  tab.press("e")
}

// From where she took Dev, she fetches Effie and Finn, and all three come down at +1.
pub fn finish_music_room(tab: BrowserTab) {
  dip_for_effie(tab)
  run(tab, "right", 650ms)
  tab.press("e")
  flip_for(tab, 6s)
  run(tab, "right", 500ms)
  run(tab, "left", 2500ms)
}

// From the start of the kitchen, she carries the flour, the cauldron and the cat down from the
// loft. That leaves her at the left wall, under the skylight.
pub fn empty_the_loft(tab: BrowserTab) {
  // Each has a run to it from the left wall, and another on to the trapdoor.
  trips = [
    ("flour", 1s, "right", 667ms),
    ("cauldron", 2167ms, "left", 500ms),
    ("cat", 2667ms, "left", 1s),
  ]

  for (thing, to_thing, way, to_trapdoor) in trips {
    run(tab, "left", 2s)
    flip_for(tab, 2s)
    run(tab, "right", to_thing)
    flip_for(tab, 1s)
    expect words_in(tab, ".coach").starts_with("Take the {thing}")
    tab.press("e")
    run(tab, way, to_trapdoor)
    wait(1s)
    tab.press("q")
  }

  run(tab, "left", 2s)
}

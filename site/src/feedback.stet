// How the page answers each event in the game. None of this affects the rules.
import ./art/effects { Flourish }
import ./art/measures
import ./coach
import ./rules/game { Event, Game }
import ./sound

pub var remark: Text? = none
pub var flourishes: List<Flourish> = []
var next_id = 0

pub fn react(event: Event, played: Game) {
  if event is :took(_) { @remark = none }
  if coach.remark(event) is some(words) { say_briefly(words) }
  sound.play(event, played)
  @next_id += 1
  show_briefly(Flourish {
    id: @next_id,
    event,
    x: source_of(event, played),
    y: measures.middle_y(played.wren),
  })
}

fn source_of(event: Event, played: Game) -> F64 {
  desk = played.hall.desks.first_where(it => event == :seated(it.owner))
    else return measures.middle_x(played.wren)
  measures.pixels(desk.area.left + desk.area.right) / 2.0
}

pub fn clear() {
  @remark = none
  @flourishes = []
}

action say_briefly(words: Text) {
  restart if running

  @remark = words
  await sleep(3s)
  @remark = none
}

action show_briefly(flourish: Flourish) {
  overlap if running

  @flourishes.push(flourish)
  await sleep(if flourish.event is :seated(_) { 2500ms } else { 900ms })
  @flourishes.retain(other => other.id != flourish.id)
}

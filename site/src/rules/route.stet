// A way through a hall, written as steps such as "flip, take Ada, flip, settle, run 8". The build
// follows one to show that its hall can be finished, and the page follows it to show the player
// how.
import ./body
import ./game { Event, Game, Heading, Move }
import ./room { tile }

const near_enough = 500
const crawling_speed = 60

pub type Step =
  | flip
  | run(column: Int)
  | fetch(label: Text)
  | let_go(label: Text)
  | settle          // Waits until she rests on the floor or the ceiling that she's pulled toward.
  | pass(row: Int)  // Waits until her top edge is in this row.
  | slow            // Waits until her fall has almost stopped.

pub data UnknownStep { text: Text }

pub fn read_route(text: Str) -> List<Step> {
  var steps = List<Step>()
  for line in text.lines() {
    for words in line.split(',') {
      steps.append(read_steps(words.trim()) else fail UnknownStep { text: words.trim() })
    }
  }

  steps
}

fn read_steps(words: Str) -> List<Step>? {
  (verb, object) = words.cut(' ')
  match verb {
    "flip" => [:flip]
    "settle" => [:settle]
    "run" => [:run(try object?.to_int())]
    "take" => [:fetch(try object)]
    "drop" => [:let_go(try object)]
    "pass" => [:pass(try object?.to_int())]
    "brake" => [:pass(try object?.to_int()), :flip, :slow, :flip]
    else => none
  }
}

// Plays one tick of a route, and removes the steps that are done.
pub fn follow(edit steps: List<Step>, edit played: Game) -> List<Event> {
  var events = List<Event>()
  while not steps.is_empty() {
    if heading_for(steps[0], played) is some(heading) { return events + played.tick(heading) }
    if move_for(steps.remove(0), played) is some(move) { events.push(played.make(move)) }
  }

  events + played.tick(:still)
}

// Which way she should run for now. It's none once the step is ready to finish.
pub fn heading_for(step: Step, played: Game) -> Heading? {
  wren = played.wren
  match step {
    :flip | :let_go(_) => none
    :run(column) => {
      heading = toward(column * tile + (tile - body.width) / 2, wren.x)
      if heading == :still { none } else { heading }
    }
    :fetch(label) => {
      if played.in_reach() is some(index) and played.loose[index].piece.label() == label {
        return none
      }

      places = played.loose.filter(it => it.piece.label() == label).map(it => it.body.x)
      toward(try places.min_by(x => (x - wren.x).abs()), wren.x)
    }
    :settle => wait_until(wren.footing == if played.arms.pull > 0 { :floor } else { :ceiling })
    :pass(row) => wait_until(wren.y / tile == row)
    :slow => wait_until(wren.speed_y <= crawling_speed)
  }
}

fn wait_until(is_ready: Bool) -> Heading? {
  if is_ready { none } else { :still }
}

fn toward(goal: Int, x: Int) -> Heading {
  if goal - x > near_enough { :right } else if x - goal > near_enough { :left } else { :still }
}

// The move that finishes this step, if it needs one.
pub fn move_for(step: Step, played: Game) -> Move? {
  match step {
    :flip => :flip
    :fetch(_) => :grab
    :let_go(label) => :let_go(try played.arms.held.find_where(piece => piece.label() == label))
    else => none
  }
}

expect read_route("take Ada, flip\nrun 8") == [:fetch("Ada"), :flip, :run(8)]
expect read_route("flip, run away") fails UnknownStep { text: "run away" }

// The picture of a game.
import ../rules/game { Game, gentle_speed }
import ../rules/loose { Loose }
import ../rules/pieces { Piece }
import ../rules/room { Gate }
import ../rules/school { Lesson }
import ../wording { signed }
import ./backdrop { Backdrop, chalked_in }
import ./building { Breeze, Gateway, SchoolDesk, Walls }
import ./effects { Effect, Flourish }
import ./measures { direction, placement }
import ./people { Classmate, Mood, Wren }
import ./things { Object }

// How far to her side she carries each piece.
const slot_offsets: List<Int> = [-29, 29, -58]
const walking_pace = 100

pub view Scene(lesson: Lesson, played: Game, flourishes: List<Flourish>) {
  live in_reach = played.in_reach()

  <svg
    class="scene hall-{lesson.name}"
    viewBox="0 0 {measures.width} {measures.height}"
    role="img"
    aria-label="{lesson.title}. The blackboard says: {chalked_in(lesson)}"
  >
    <Building lesson={lesson}/>
    for i, gate in played.hall.room.gates key i {
      <Gateway gate={gate} is_open={is_open(gate, played)} is_ajar={is_ajar(gate, played)}/>
    }
    for desk in played.hall.desks {
      <SchoolDesk
        desk={desk}
        is_taken={played.has_rescued(desk.owner)}
        is_wanted={played.arms.held.has(:pupil(desk.owner))}
      />
    }
    for i, one in played.loose key i { <Adrift one={one} is_in_reach={@in_reach == i}/> }
    <Player played={played}/>
    for flourish in flourishes { <Effect flourish={flourish}/> }
  </svg>
}

// This depends on the lesson alone, so it isn't drawn again at each frame.
view Building(lesson: Lesson) {
  live room = lesson.hall().room

  <Backdrop lesson={lesson}/>
  for i, area in @room.breezes key i { <Breeze area={area}/> }
  <Walls walls={@room.walls}/>
}

fn is_open(gate: Gate, played: Game) -> Bool {
  // It looks shut exactly when it would stop her.
  claim (not result) == (gate.is_shut_to(played.arms.pull) and not played.wren.is_in(gate.area))

  gate.latch.opens_to(played.arms.pull) or gate.area.overlaps(played.wren.area())
}

// Its leaves part for a loose piece that's falling through, but its sign doesn't turn green.
fn is_ajar(gate: Gate, played: Game) -> Bool {
  played.loose.any(one => one.body.footing == :air and gate.area.overlaps(one.body.area()))
}

pub view Figure(piece: Piece, mood: Mood) {
  <g class="inked">
    match piece {
      :pupil(pupil) => <Classmate pupil={pupil} mood={mood}/>
      :thing(thing) => <Object thing={thing}/>
    }
  </g>
}

view Adrift(one: Loose, is_in_reach: Bool) {
  live weight = one.piece.weight()

  // A thing is shorter than its body, so it's drawn at the end that it rests on.
  live offset = if one.piece.is_pupil() { 0 } else if @weight < 0 { -14 } else { 14 }
  live tag_offset = if one.piece.is_pupil() { 52 } else if @weight < 0 { 26 } else { -24 }

  <g class="adrift" data-piece={one.piece.label()} transform={placement(one.body)}>
    if is_in_reach {
      <circle class="reach" cy={@offset} r={if one.piece.is_pupil() { 38 } else { 28 }}/>
    }
    <g transform="translate(0 {@offset})">
      <g class.floating={@weight < 0} class.dizzy={one.is_dizzy}>
        <Figure piece={one.piece} mood={if one.is_dizzy { :dizzy } else { :worried }}/>
      </g>
    </g>
    if one.piece.is_pupil() { <text class="name-tape" y="-42">{one.piece.label()}</text> }
    <g transform="translate(0 {@tag_offset})"><Tag weight={@weight}/></g>
  </g>
}

view Player(played: Game) {
  live wren = played.wren
  live is_high = measures.middle_y(@wren) < 110.0 or @wren.footing == :ceiling

  <g class="player" transform={placement(@wren)}>
    if played.arms.has_pupil() and @wren.speed_y > 0 {
      <circle class="halo" class.fast={@wren.speed_y > gentle_speed} r="56"/>
    }
    for slot, piece in played.arms.held key slot {
      <g
        class="held"
        transform="translate({slot_offsets[slot]} {if piece.weight() < 0 { -4 } else { 8 }})"
      >
        <Figure piece={piece} mood={:happy}/>
      </g>
    }
    <g
      class="wren inked"
      class.flipped={played.arms.own < 0}
      class.running={@wren.footing != :air and @wren.speed_x.abs() > walking_pace}
      class.spread={@wren.footing == :air or not played.arms.held.is_empty()}
    >
      <g transform="rotate({@wren.speed_x / 50}) scale({if @wren.speed_x < 0 { -1 } else { 1 }} 1)">
        <Wren/>
      </g>
    </g>
    <g class="pull" class.below={@is_high}><Tag weight={played.arms.pull}/></g>
  </g>
}

// A tag points the way that its weight pulls.
view Tag(weight: Int) {
  <g class="tag {direction(weight)}" class.wide={weight.abs() >= 10}>
    if weight == 0 {
      <circle r="13"/>
    } else {
      <path
        d="M-13 -10h26q3 0 3 3v14l-16 9l-16 -9v-14q0 -3 3 -3Z"
        transform="scale(1 {weight / weight.abs()})"
      />
    }
    <text y="5">{signed(weight)}</text>
  </g>
}

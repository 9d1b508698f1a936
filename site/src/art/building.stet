// The parts of a hall that the rules know about: its walls, gates, breezes and desks.
import ../rules/hall { Desk }
import ../rules/room { Area, Gate, Latch }
import ../wording { signed }
import ./measures { direction, pixels }
import ./people { Classmate }

fn outline(area: Area) -> Text {
  "M{pixels(area.left)} {pixels(area.top)}H{pixels(area.right)}V{pixels(area.bottom)}H{pixels(area.left)}Z"
}

// The strokes go under the stone, so they only show where a wall meets the air.
pub view Walls(walls: List<Area>) {
  live shape = walls.map(wall => outline(wall)).join("")

  <defs>
    <pattern id="stone" width="40" height="40" patternUnits="userSpaceOnUse">
      <rect width="40" height="40" fill="#3a2f4d"/>
      <rect x="1" y="1" width="38" height="18" rx="3" fill="#4a3d61"/>
      <rect x="-19" y="21" width="38" height="18" rx="3" fill="#443859"/>
      <rect x="21" y="21" width="38" height="18" rx="3" fill="#443859"/>
    </pattern>
  </defs>
  <path d={@shape} stroke="#2a2038" stroke-width="26" opacity="0.1" stroke-linejoin="round"/>
  <path d={@shape} stroke="#2a2038" stroke-width="5" stroke-linejoin="round"/>
  <path class="walls" d={@shape} fill="url(#stone)"/>
}

// A gate is drawn lying down, and turned upright if it's a window. Its two leaves slide apart.
pub view Gateway(gate: Gate, is_open: Bool, is_ajar: Bool) {
  live area = gate.area
  live is_window = gate.latch is :window(_)
  live half =
    pixels(if @is_window { @area.bottom - @area.top } else { @area.right - @area.left }) / 2.0

  <g
    class="gate"
    class.open={is_open}
    class.ajar={is_ajar}
    class.glazed={@is_window}
    transform="translate({pixels(@area.left + @area.right) / 2.0} {pixels(@area.top + @area.bottom) / 2.0})"
  >
    for turn in [0, 180] {
      <g transform="rotate({turn + (if @is_window { 90 } else { 0 })}) translate({-@half} 0)">
        <rect class="gap" y="-18" width={@half} height="36"/>
        <path class="leaf" d="M0 -18H{@half}V18H0ZM0 0H{@half}M{@half / 2.0} -18V18"/>
      </g>
    }
    <Plaque latch={gate.latch}/>
  </g>
}

view Plaque(latch: Latch) {
  (relation, pull) = match latch {
    :window(wanted) => ("=", wanted)
    :trapdoor(wanted) => ("≥", wanted)
    :skylight(wanted) => ("≤", wanted)
  }

  <g class="plaque {direction(pull)}" class.wide={pull.abs() >= 10}>
    <rect x="-29" y="-13" width="58" height="26" rx="8"/>
    <text y="5">"{relation} {signed(pull)}"</text>
  </g>
}

pub view Breeze(area: Area) {
  for row in area.top / room.tile..area.bottom / room.tile {
    waves = (area.right - area.left) / room.tile - 1
    <path
      class="breeze"
      style.animation-delay="{-row * 700}ms"
      d="M{pixels(area.left)} {row * measures.tile + 20}q20 -8 40 0{"t40 0".repeat(waves)}"
    />
  }
}

pub view SchoolDesk(desk: Desk, is_taken: Bool, is_wanted: Bool) {
  <g
    class="desk"
    class.wanted={is_wanted}
    class.taken={is_taken}
    transform="translate({pixels(desk.area.left + desk.area.right) / 2.0} {pixels(desk.area.bottom)})"
  >
    <g class="inked">
      <rect x="-14" y="-50" width="28" height="22" rx="6" fill="#8a5633"/>
      if is_taken {
        <g transform="translate(0 -38)">
          <g class="seated"><Classmate pupil={desk.owner} mood={:happy}/></g>
        </g>
      }
      <path d="M-28 -1V-29H28V-1H23V-8H-23V-1Z" fill="#b87a45"/>
      <rect x="-33" y="-34" width="66" height="7" rx="3" fill="#dba367"/>
    </g>
    <rect class="card" x="-25" y="-25" width="50" height="15" rx="2"/>
    <text y="-13.5">{desk.owner.label}</text>
    if is_wanted {
      <path class="pointer inked" d="M0 -58l-10 -11h5v-9h10v9h5Z"/>
    }
  </g>
}

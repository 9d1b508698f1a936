// The furnishings on a hall's back wall. They're pale and have no outlines, so that nobody tries to
// stand on one. Each is drawn from the middle of its top.

pub type Prop =
  | window
  | clock
  | portrait
  | bunting(flags: Int)
  | bookcase(shelves: Int)
  | organ
  | wall_bars
  | rings
  | jars
  | pans
  | hearth
  | cog
  | planet
  | telescope
  | ivy
  | sundial
  | bats
  | molecule
  | constellation

const spines: List<Literal> = ["#b5534e", "#4f7fa8", "#d9a441", "#5c8f6a", "#86659f"]

pub view Furnishing(prop: Prop) {
  match prop {
    :window => <ArchedWindow/>
    :clock => {
      <circle cy="30" r="28" fill="#fff8ea" stroke="#8a5633" stroke-width="6"/>
      <circle
        cy="30"
        r="21"
        fill="none"
        stroke="#8a5633"
        stroke-width="4"
        stroke-dasharray="1.5 9.5"
      />
      <path d="M0 14V30l10 6" fill="none" stroke="#2a2038" stroke-width="2.5"/>
    }
    // Even the headmaster in his portrait has come unstuck.
    :portrait => {
      <rect x="-32" width="64" height="84" rx="4" fill="#56706b" stroke="#c9962e" stroke-width="7"/>
      <path d="M-22 4q2 28 22 28t22 -28ZM-20 58l20 -7l20 7l-20 8Z" fill="#2a2038"/>
      <circle cy="42" r="12" fill="#f6cfa8"/>
      <path d="M-10 38q10 -34 20 0Z" fill="#ffffff"/>
      <path d="M-6 45h3m6 0h3" stroke="#2a2038" stroke-width="3"/>
    }
    :bunting(flags) => {
      <path d="M0 0h{flags * 30}" stroke="#8a5633"/>
      for flag in 0..flags {
        <path d="M{flag * 30 + 3} 0h24l-12 24Z" fill={spines[flag % spines.size]}/>
      }
    }
    :bookcase(shelves) => <Bookcase shelves={shelves}/>
    :organ => <Organ/>
    :wall_bars => <path
      d="M-36 0v280M36 0v280M-36 -8{"m0 26h72m-72 0".repeat(10)}"
      stroke="#b87a45"
      stroke-width="6"
    />
    :rings => <path
      d="M-20 0v110a12 12 0 1 0 .1 0M20 0v110a12 12 0 1 0 .1 0"
      fill="none"
      stroke="#8a5633"
      stroke-width="3"
    />
    :jars => {
      for jar in 0..4 {
        <g transform="translate({jar * 32 - 48} 0)">
          <path d="M-4 0h8v12l9 20q0 4 -4 4h-18q-4 0 -4 -4l9 -20Z" fill="#ffffff"/>
          <path d="M-6 20h12l5 14h-22Z" fill={spines[jar]}/>
        </g>
      }
      <rect x="-70" y="36" width="140" height="5" fill="#8a5633"/>
    }
    :pans => {
      <path d="M-70 0h140M-44 0v40M0 0v50M44 0v36" stroke="#5d6078" stroke-width="5"/>
      <path
        d="M-44 30a17 17 0 1 0 .1 0M0 40a22 22 0 1 0 .1 0M44 28a14 14 0 1 0 .1 0"
        fill="#c4703c"
      />
    }
    :hearth => {
      <path d="M-70 150V16h-8V0H78V16h-8V150Z" fill="#b5705a"/>
      <path d="M-48 150V84a48 48 0 0 1 96 0v66Z" fill="#4a3038"/>
      <path
        d="M-26 150q-12 -24 8 -46q2 14 8 16q-2 -26 14 -38q-2 22 14 32q18 18 6 36Z"
        fill="#ffb454"
      />
    }
    :cog => {
      <g class="cog" fill="none" stroke="#b08a3e">
        <circle r="50.9" stroke-width="14" stroke-dasharray="10"/>
        <circle r="40" stroke-width="12"/>
        <path d="M-40 0h80M0 -40v80" stroke-width="9"/>
      </g>
    }
    :planet => {
      <circle cy="26" r="26" fill="#f0b06a"/>
      <path
        d="M-25 20c-50 26 10 22 50 6q40 -22 -4 -16"
        fill="none"
        stroke="#fff8ea"
        stroke-width="4"
      />
    }
    :telescope => {
      <path d="M0 70l-40 110m40 -110l40 110m-40 -110v110" stroke="#4a3038" stroke-width="6"/>
      <path
        d="M-70 52h30v-5h50v-5h70v36h-70v-5h-50v-5h-30Z"
        fill="#e8b23c"
        transform="rotate(-30 0 60)"
      />
    }
    :ivy => {
      <path d="M0 0{"q14 24 0 48t0 48".repeat(2)}" fill="none" stroke="#5c8f6a" stroke-width="3"/>
      for leaf in 0..11 {
        <path
          d="M0 0q10 -16 30 -6q-12 18 -30 6Z"
          fill="#5c8f6a"
          transform="translate(0 {leaf * 17 + 4}) scale({1 - leaf % 2 * 2} 1)"
        />
      }
    }
    :sundial => {
      <circle
        cy="46"
        r="40"
        fill="none"
        stroke="#d9a441"
        stroke-width="14"
        stroke-dasharray="4 11.7"
      />
      <circle cy="46" r="30" fill="#f0d28a"/>
      <path d="M0 30l16 38l-16 -8Z" fill="#8a5633"/>
    }
    :bats => for bat, (x, y) in [(-30, 20), (34, 56), (-14, 100)] key bat {
      <path
        d="M{x} {y}l4 -7l2 8q12 -14 28 -2q-9 1 -10 10q-7 -5 -12 3q-7 -3 -12 7q-5 -10 -12 -7q-5 -8 -12 -3q-1 -9 -10 -10q16 -12 28 2l2 -8Z"
        fill="#5d5078"
      />
    }
    :molecule => {
      <path
        d="M-40 14L0 44L42 22M0 44V94L-38 120M0 94l40 28"
        fill="none"
        stroke="#5d6078"
        stroke-width="4"
      />
      for atom, (x, y) in [(0, 44), (0, 94), (-40, 14), (42, 22), (-38, 120), (40, 122)] key atom {
        <circle cx={x} cy={y} r={if x == 0 { 15 } else { 10 }} fill={spines[atom % spines.size]}/>
      }
    }
    :constellation => {
      plough = [(-50, 0), (-22, 14), (-10, 40), (4, 68), (48, 108), (18, 126), (-8, 98)]
      <path
        d="M{plough.map(((x, y)) => "{x} {y}").join("L")}L4 68"
        fill="none"
        stroke="#fff8ea"
        stroke-width="1.5"
      />
      for star, (x, y) in plough key star {
        <path d="M{x} {y - 9}q1 8 9 9q-8 1 -9 9q-1 -8 -9 -9q8 -1 9 -9Z" fill="#fff8ea"/>
      }
    }
  }
}

view ArchedWindow() {
  <path d="M-44 170L44 44L250 440H80Z" fill="#ffffff" opacity="0.2"/>
  <path class="sky" d="M-44 170V44a44 44 0 0 1 88 0V170Z"/>
  <path d="M-44 170v-26q24 -18 46 -2q20 -16 42 -10v38Z" fill="#6fae6a"/>
  <path d="M-32 92a9 9 0 0 1 6 -15a13 13 0 0 1 25 -2a9 9 0 0 1 8 17Z" fill="#ffffff"/>
  <path
    d="M-44 170V44a44 44 0 0 1 88 0V170ZM0 0V170M-44 56h88M-44 114h88M-54 172h108"
    fill="none"
    stroke="#fff8ea"
    stroke-width="6"
  />
}

view Bookcase(shelves: Int) {
  <rect x="-62" width="124" height={shelves * 44 + 6} rx="3" fill="#8a5633"/>
  for shelf in 0..shelves {
    <rect x="-56" y={shelf * 44 + 6} width="112" height="38" fill="#5c3a24"/>
    for book in 0..9 {
      variety = (book * book + shelf * 7 + book * shelf + shelves) % 13
      <rect
        x={book * 12 - 53}
        y={shelf * 44 + 22 - variety}
        width="10.5"
        height={22 + variety}
        fill={spines[variety % spines.size]}
      />
    }
  }
}

view Organ() {
  for pipe in -4..=4 {
    <rect
      x={pipe * 20 - 8}
      y={pipe.abs() * 22}
      width="16"
      height={200 - pipe.abs() * 22}
      rx="5"
      fill="#d9a441"
    />
    <path d="M{pipe * 20 - 4} 170h8l-4 -10Z" fill="#5c3a24"/>
  }
  <rect x="-98" y="190" width="196" height="90" rx="5" fill="#a8703f"/>
}

// Each hall's back wall, with its furnishings and the lesson on its blackboard.
import ../rules/school { Lesson }
import ./measures { width }
import ./props { Furnishing, Prop }

const line_height = 24

// `x` is its middle. The first line of `chalk` is the heading.
data Board { x: Int, y: Int, width: Int, chalk: Text }

pub view Backdrop(lesson: Lesson) {
  <defs>
    <pattern id="wallpaper" width="48" height="48" patternUnits="userSpaceOnUse">
      <path d="M0 0h24v48h-24ZM36 18l4 6l-4 6l-4 -6Z" fill="#ffffff" opacity="0.16"/>
    </pattern>
  </defs>
  <rect width={width} height="440" fill="url(#wallpaper)"/>
  <rect class="paneling" y="440" width={width} height="80"/>
  <path
    d="M0 442H{width}M-10 456{"m60 0h46v48h-46Z".repeat(15)}"
    fill="none"
    stroke="#2a2038"
    stroke-width="3"
    opacity="0.12"
  />
  for i, (prop, x, y) in furnishings(lesson) key i {
    <g opacity="0.6" transform="translate({x} {y})"><Furnishing prop={prop}/></g>
  }
  <Blackboard board={board_in(lesson)}/>
}

view Blackboard(board: Board) {
  live lines = board.chalk.lines()
  live height = @lines.size * line_height + 30

  <g class="blackboard" transform="translate({board.x} {board.y})">
    <rect x={-board.width / 2} width={board.width} height={@height} rx="6"/>
    <path d="M{board.width / 2 - 46} {@height - 5}h18" stroke="#ffffff" stroke-width="4"/>
    for i, line in @lines key i {
      <text class.heading={i == 0} y={if i == 0 { 29 } else { 34 + i * line_height }}>
        {line}
      </text>
    }
  </g>
}

// The blackboard's words, for someone who can't see it.
pub fn chalked_in(lesson: Lesson) -> Text { board_in(lesson).chalk.lines().join(" ") }

table board_in(lesson: Lesson) -> Board {
  :form_room   => Board {
    x: 480,
    y: 200,
    width: 380,
    chalk: """
      The lesson went too well.
      Flip your weight, and fall upward.
      Take hold of a classmate.
      Float down gently, and find their desk.
      """,
  }
  :music_room  => Board {
    x: 460,
    y: 210,
    width: 350,
    chalk: """
      Pianissimo, please.
      A pull of +3 lands with a bump.
      Flip and flip back to brake,
      or hold more that pulls up.
      """,
  }
  :library     => Board {
    x: 420,
    y: 230,
    width: 330,
    chalk: """
      Heavy reading.
      These three pull up as hard as
      you pull down, or harder.
      Bring something weighty.
      """,
  }
  :cloister    => Board {
    x: 240,
    y: 270,
    width: 330,
    chalk: """
      Nothing gets through.
      A window opens to just one pull.
      Make 0, and ride the breeze.
      """,
  }
  :gymnasium   => Board {
    x: 480,
    y: 260,
    width: 350,
    chalk: """
      Weightlifting.
      Magnus needs the dumbbell,
      and you can't lift it without help.
      """,
  }
  :kitchen     => Board {
    x: 680,
    y: 290,
    width: 290,
    chalk: """
      Drop scones.
      The trapdoor takes +7 or more.
      Let go before you land!
      """,
  }
  :belfry      => Board {
    x: 200,
    y: 316,
    width: 240,
    chalk: """
      All together now.
      The skylight is stiff.
      It takes a pull of −13.
      """,
  }
  :laboratory  => Board {
    x: 380,
    y: 200,
    width: 180,
    chalk: """
      Exact doses.
      Three windows,
      two classmates,
      and room for one
      thing more.
      """,
  }
  :observatory => Board {
    x: 480,
    y: 260,
    width: 330,
    chalk: """
      Final examination.
      Zelda needs the anvil.
      For Wilf, make 0 in two ways.
      """,
  }
}

// A hall that has real windows has no painted ones, which would be taken for them.
fn furnishings(lesson: Lesson) -> List<(Prop, Int, Int)> {
  match lesson {
    :form_room => [
      (:window, 150, 170), (:clock, 430, 110), (:portrait, 740, 310), (:bunting(6), 740, 100),
    ]
    :music_room => [(:window, 130, 210), (:organ, 800, 160), (:bunting(8), 40, 150)]
    :library => [
      (:bookcase(5), 120, 294), (:bookcase(5), 720, 294), (:bookcase(5), 850, 294),
      (:portrait, 280, 90), (:clock, 550, 110),
    ]
    :cloister => [(:ivy, 560, 250), (:sundial, 690, 280), (:portrait, 840, 300)]
    :gymnasium => [
      (:wall_bars, 770, 240), (:wall_bars, 860, 240), (:rings, 310, 40), (:window, 130, 70),
      (:clock, 660, 90),
    ]
    :kitchen => [
      (:pans, 420, 64), (:jars, 720, 80), (:hearth, 460, 370), (:jars, 250, 310), (:clock, 100, 70),
    ]
    :belfry => [
      (:cog, 700, 120), (:cog, 796, 160), (:bats, 660, 270), (:clock, 250, 65),
      (:portrait, 840, 290),
    ]
    :laboratory => [
      (:jars, 140, 220), (:jars, 140, 310), (:molecule, 620, 210), (:portrait, 840, 270),
      (:clock, 380, 90),
    ]
    :observatory => [
      (:planet, 620, 160), (:telescope, 750, 340), (:constellation, 235, 285), (:planet, 440, 70),
    ]
  }
}

// Wren and her classmates. Each is 64 tall, and is drawn around the origin.
import ../rules/pieces { Pupil }

pub type Mood = worried | happy | dizzy

// `back` is drawn behind the head, and `fringe` over it.
table Hairdo | back: Str                             | fringe: Str {
  bunches    | "M-10 -24a6 7 0 1 0 0 1ZM10 -24a6 7 0 1 1 0 1Z" | "M-13 -18a13 14 0 0 1 26 0q-9 -2 -13 -9q-4 7 -13 9Z"
  tuft       | "M-4 -30l2 -6l3 4l5 -4v7Z"            | "M-13 -19a13 13 0 0 1 26 0l-4 -6q-8 3 -18 0Z"
  bob        | "M-15 -8v-11a15 14 0 0 1 30 0v11Z"    | "M-13 -23a13.5 12 0 0 1 26 0Z"
  curls      | "M-13 -15a6 6 0 0 1 -2 -11a7 7 0 0 1 9 -7a8 7 0 0 1 12 0a7 7 0 0 1 9 7a6 6 0 0 1 -2 11Z" | "M-12 -24q12 -17 24 0q-4 2 -7 -2q-5 4 -10 0q-3 4 -7 2Z"
  long       | "M-16 0l2 -20a14 13 0 0 1 28 0l2 20Z" | "M-13 -17a13 15 0 0 1 26 0q-2 -7 -7 -10q-7 7 -19 10Z"
  parted     | ""                                    | "M-13 -18a13 14 0 0 1 26 0q-2 -5 -4 -5q-9 1 -15 -4q-5 3 -7 9Z"
}

data Look { skin: Literal, hair: Literal, jumper: Literal, hairdo: Hairdo }

const skins: List<Literal> = ["#f6cfa8", "#a86b42", "#e3ac7d", "#8a5636", "#fbdcc4"]
const hairs: List<Literal> = ["#6b3d22", "#2d2230", "#1f2540", "#3d2a22", "#e0b04a"]

const jumpers: List<Literal> = [
  "#3f7fc4", "#3d9970", "#8b62c4", "#d9822b", "#d4608f", "#2b9aa8", "#7a9a3a",
]

table hairdo_of(pupil: Pupil) -> Hairdo {
  :ada or :effie or :nia or :zelda           => :bunches
  :bo or :finn or :magnus or :wilf           => :tuft
  :cleo or :jun or :quinn or :vera or :xia   => :bob
  :imani or :kofi or :otto or :sami          => :curls
  :greta or :lola or :priya or :rosa or :uma => :long
  else                                       => :parted
}

// Five complexions and seven jumpers make 35 pairs, so no two pupils look alike.
fn look_of(pupil: Pupil) -> Look {
  number = Int(pupil)
  Look {
    skin: skins[number % skins.size],
    hair: hairs[number % hairs.size],
    jumper: jumpers[number % jumpers.size],
    hairdo: hairdo_of(pupil),
  }
}

pub view Classmate(pupil: Pupil, mood: Mood) { <Child look={look_of(pupil)} mood={mood}/> }

pub view Wren() {
  <path class="scarf" d="M-4 -7q-10 -5 -20 0l2 4l-3 4q11 -6 21 -2Z" fill="#ffd45e"/>
  <Child
    look={Look { skin: "#fbd9b8", hair: "#e0662b", jumper: "#c9364a", hairdo: :bunches }}
    mood={:happy}
  />
  <rect x="-9" y="-9" width="18" height="6" rx="3" fill="#ffd45e"/>
  <path d="M-1 -19a4 4 0 1 0 0 .1ZM1 -19a4 4 0 1 1 0 .1ZH-1" fill="#ffffff40" stroke-width="1.1"/>
}

view Child(look: Look, mood: Mood) {
  <path d={look.hairdo.back} fill={look.hair}/>
  for side in [-1, 1] {
    <g class={if side < 0 { "far" } else { "near" }} transform="translate({side * 4} 12)">
      <g class="leg">
        <rect x="-3" width="6" height="16" fill="#4d4a68"/>
        <rect x="-3.5" y="14" width="9" height="5" rx="2.5" fill="#2a2038"/>
      </g>
    </g>
    <g transform="scale({side} 1) translate(8 -4)">
      <g class="arm">
        <circle cy="15" r="3" fill={look.skin}/>
        <rect x="-3" y="-2" width="6" height="15" rx="3" fill={look.jumper}/>
      </g>
    </g>
  }
  <path d="M-10 15l1 -18q1 -5 9 -5t9 5l1 18Z" fill={look.jumper}/>
  <path d="M-5 -8l5 9l5 -9Z" fill="#fff8ea" stroke-width="1"/>
  <circle cy="-19" r="12" fill={look.skin}/>
  <path d={look.hairdo.fringe} fill={look.hair}/>
  <Face mood={mood}/>
}

view Face(mood: Mood) {
  <path d="M-8 -14h.1M8 -14h.1" stroke="#ee6a5f" stroke-width="4" opacity="0.4"/>
  match mood {
    :dizzy => <path
      d="M-7 -21l4 4m0 -4l-4 4M3 -21l4 4m0 -4l-4 4M-4 -12q2 -2 4 0t4 0"
      fill="none"
      stroke-width="1.2"
    />
    :worried => <ellipse cy="-12" rx="1.3" ry="1.6" fill="#2a2038"/>
    :happy => <path d="M-3.5 -13q3.5 4 7 0" fill="none" stroke-width="1.3"/>
  }
  if mood != :dizzy { <path d="M-4.5 -19.5v1.5M4.5 -19.5v1.5" stroke-width="2.6"/> }
}

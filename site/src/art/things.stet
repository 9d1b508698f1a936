// The things that Wren can carry. Each is 36 tall, and is drawn around the origin.
import ../rules/pieces { Thing }

pub view Object(thing: Thing) {
  match thing {
    :apple => {
      <path d="M0 -2c-15 -8 -16 14 -5 19q5 -1 10 0c11 -5 10 -27 -5 -19Z" fill="#e0453a"/>
      <path d="M0 -2q0 -10 9 -9q-1 7 -9 7" fill="#6db04b"/>
      <Shine d="M-7 3q-2 2 -1 5"/>
    }
    :dictionary => {
      <rect x="-13" y="-15" width="26" height="32" rx="3" fill="#2f5fa8"/>
      <path d="M13 10H-9a3.5 3.5 0 0 0 0 7H13Z" fill="#fff8ea"/>
      <path d="M-9 2l3.5 -10l3.5 10m-6 -3h5M2 -8h7l-7 10h7" fill="none" stroke="#ffd45e"/>
    }
    :cat => {
      <path d="M-16 17c-6 -24 32 -32 34 -7q0 7 -6 7Z" fill="#ee9a3f"/>
      <path d="M4 -3v6M10 -2l-1 6M18 10q-3 4 -14 3" fill="none" stroke="#b5622a"/>
      <path d="M-19 3l-1 -12l7 4h6l7 -4l-1 12c0 12 -18 12 -18 0Z" fill="#f7b562"/>
      <path d="M-16 2q2 2 4 0M-8 2q2 2 4 0M-10 7h.1" fill="none" stroke-width="1.2"/>
    }
    :flour => {
      <path d="M-6 -10l-4 -7q10 3 20 0l-4 7q13 10 9 27h-30q-4 -17 9 -27Z" fill="#f3e6c8"/>
      <path
        d="M-6 -10h12M0 13v-16m0 6l-4 -4m4 4l4 -4m-4 10l-4 -4m4 4l4 -4"
        fill="none"
        stroke="#b87a45"
      />
    }
    :cauldron => {
      <path d="M-12 -8q2 -9 8 -4q5 -8 9 -1q6 -2 7 5Z" fill="#8fdc6a"/>
      <path d="M-13 -5q-9 12 1 18l-2 4h5l2 -2h14l2 2h5l-2 -4q10 -6 1 -18Z" fill="#45425c"/>
      <rect x="-16" y="-9" width="32" height="5" rx="2.5" fill="#67647f"/>
      <Shine d="M-11 1q-2 4 0 7"/>
    }
    :dumbbell => {
      <rect x="-12" y="4" width="24" height="6" fill="#b9bccb"/>
      <circle cx="-14" cy="7" r="10" fill="#45425c"/>
      <circle cx="14" cy="7" r="10" fill="#45425c"/>
      <Shine d="M-19 5q1 -3 4 -4M9 5q1 -3 4 -4"/>
    }
    :bell => {
      <circle cy="-14" r="3.5" fill="none"/>
      <circle cy="13" r="4" fill="#8a5633"/>
      <path d="M-18 13q7 -6 7 -15c2 -14 20 -14 22 0q0 9 7 15Z" fill="#e8b23c"/>
      <Shine d="M-6 -4q-1 7 -3 11"/>
    }
    :anvil => {
      <path
        d="M-23 -8h42v7q-10 0 -11 6q0 5 7 7v5h-26v-5q7 -2 7 -7q-1 -3 -7 -4q-9 -2 -12 -9Z"
        fill="#5d6078"
      />
      <Shine d="M-12 -4h24"/>
    }
    :balloon => {
      <path d="M0 8q-5 6 0 11t0 10" fill="none" stroke-width="1"/>
      <path d="M0 8c-18 -8 -12 -25 0 -25s18 17 0 25l3 3h-6Z" fill="#ee5f8b"/>
      <Shine d="M-7 -7q0 -4 4 -6"/>
    }
    :cloud => {
      <path
        d="M-13 7a7 7 0 0 1 -2 -14a10 10 0 0 1 19 -4a7 7 0 0 1 10 5a6.5 6.5 0 0 1 -1 13Z"
        fill="#ffffff"
      />
      <path d="M-6 -4v1M4 -4v1M-3 1q2 2 4 0" fill="none"/>
    }
    :lantern => {
      <path d="M-8 13c-13 -22 -5 -30 8 -30s21 8 8 30Z" fill="#ffb45e"/>
      <path d="M-3 13q-7 -22 3 -30q10 8 3 30" fill="#ffe39a" stroke-width="0.8"/>
      <rect x="-9" y="12" width="18" height="4" rx="2" fill="#c9364a"/>
    }
  }
}

view Shine(d: Str) { <path d={d} fill="none" stroke="#ffffff" opacity="0.55"/> }

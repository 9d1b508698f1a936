// The puffs, stars and speech bubbles that mark what has just happened.
import ../rules/game { Event, gentle_speed }
import ../rules/pieces { Pupil }
import ./measures

const star = "M0 -7l2 5l5 0l-4 4l2 5l-5 -3l-5 3l2 -5l-4 -4l5 0Z"
const letter_width = 7.6

pub data Flourish { key id: Int, event: Event, x: F64, y: F64 }

pub view Effect(flourish: Flourish) {
  <g transform="translate({flourish.x} {flourish.y})">
    match flourish.event {
      :flipped => <circle class="ripple" r="46"/>
      :landed(speed) => <ellipse
        class="ripple"
        cy="30"
        rx={if speed > gentle_speed { 50 } else { 26 }}
        ry="5"
      />
      :bumped(_) => {
        <Sparks/>
        <text class="bump" y="-90">"BUMP!"</text>
      }
      :seated(pupil) => {
        <Sparks/>
        // Neighbors speak at different heights, so that their bubbles don't cover each other.
        <Bubble words={thanks(pupil)} x={flourish.x} lift={84 + Int(pupil) % 3 * 32}/>
      }
      else => {}
    }
  </g>
}

view Sparks() {
  for spark in 0..10 {
    <g transform="rotate({spark * 36})"><path class="spark inked" d={star}/></g>
  }
}

view Bubble(words: Str, x: F64, lift: Int) {
  live half = F64(words.char_count()) * letter_width / 2.0 + 14.0
  live shift = x.clamp(@half + 8.0, F64(measures.width) - @half - 8.0) - x

  <g class="bubble">
    <path class="inked" d="M-7 {-lift}L0 -46L7 {-lift}"/>
    <rect class="inked" x={@shift - @half} y={-lift - 20} width={@half * 2.0} height="28" rx="14"/>
    <text x={@shift} y={-lift - 1}>{words}</text>
  </g>
}

table thanks(pupil: Pupil) -> Str {
  :ada    => "Floor! I've missed you."
  :bo     => "Can we go again?"
  :cleo   => "It's filthy up there."
  :dev    => "I hit the high note."
  :effie  => "And… rest."
  :finn   => "I'm still a bit sharp."
  :greta  => "Couldn't put myself down."
  :hugo   => "Am I overdue?"
  :imani  => "I've read the top shelf."
  :jun    => "There's a word for that."
  :kofi   => "Was that the cat?"
  :lola   => "New high jump record!"
  :magnus => "I was only stretching."
  :nia    => "That flour was self-raising."
  :otto   => "Did I miss lunch?"
  :priya  => "I found the lost pancake."
  :quinn  => "My ears are ringing."
  :rosa   => "Pardon? Speak up!"
  :sami   => "The bats say hello."
  :tariq  => "I'm writing this up."
  :uma    => "Let's not repeat it."
  :vera   => "Oh, is it my turn?"
  :wilf   => "Thanks for nothing. Really!"
  :xia    => "I could see my house."
  :yusuf  => "I am not a balloon."
  :zelda  => "I may have overdone it."
}

// The monkey, its typewriter and its bananas.
import ./remarks { Mood }

// The head is centered on the origin, and is about 130 wide.
pub view Head(mood: Mood) {
  <g class="head {mood.name}">
    for side in [-1, 1] {
      <circle class="fur" cx={side * 48} cy="0" r="17"/>
      <circle class="ear" cx={side * 50} cy="1" r="9.5"/>
    }
    <path class="fur" d="M -10 -40 q -3 -14 6 -17 q -2 7 3 10 q 3 -10 13 -9 q -6 6 -2 16 Z"/>
    <ellipse class="fur" rx="45" ry="44"/>
    <path
      class="skin"
      d="M 0 -20 C -10 -34 -35 -30 -34 -8 C -34 -2 -31 2 -29 5 C -40 22 -24 41 0 41 C 24 41 40 22 29 5 C 31 2 34 -2 34 -8 C 35 -30 10 -34 0 -20 Z"
    />
    for side in [-1, 1] {
      <ellipse class="cheek" cx={side * 24} cy="13" rx="6" ry="4"/>
      <ellipse class="dark" cx={side * 4} cy="8" rx="1.8" ry="2.4"/>
    }
    match mood {
      :puzzled => {
        <Eyes/>
        <path class="line" d="M -22 -17 l 12 -1 M 10 -21 q 6 -5 12 0 M -9 26 q 5 -5 10 -2 t 10 -3"/>
      }
      :hopeful => {
        <Eyes/>
        <path class="line" d="M -15 20 q 15 15 30 0"/>
      }
      :delighted => {
        <path class="line" d="M -22 -5 q 7 -11 14 0 M 8 -5 q 7 -11 14 0"/>
        <path class="dark" d="M -17 17 q 17 3 34 0 q -2 19 -17 19 t -17 -19 Z"/>
        <path class="tongue" d="M -9 32 q 9 -9 18 0 q -9 7 -18 0 Z"/>
      }
    }
  </g>
}

view Eyes() {
  <g class="eyes">
    for side in [-1, 1] {
      <ellipse class="dark" cx={side * 15} cy="-7" rx="5" ry="6"/>
      <circle fill="white" cx={side * 15 + 2} cy="-9" r="1.7"/>
    }
  </g>
}

// The monkey is behind its typewriter, and reaches round it to the keys.
pub view Typist(mood: Mood, is_typing: Bool) {
  <svg
    class="typist"
    class.typing={is_typing}
    viewBox="-125 -66 250 246"
    role="img"
    aria-label="The monkey at its typewriter"
  >
    <path class="tail" d="M 40 150 C 120 160 122 100 104 76 C 92 58 112 40 118 58"/>
    <ellipse class="fur" cy="96" rx="52" ry="66"/>
    <g class="nodding"><Head mood={mood}/></g>
    <Typewriter/>
    for side in [-1, 1] {
      <g transform="scale({side} 1)">
        <g class="arm" class.offbeat={side < 0}>
          <path class="limb" d="M 40 56 Q 112 82 50 126"/>
          <ellipse class="skin" cx="44" cy="131" rx="14" ry="10"/>
          <path class="fingers" d="M 38 134 v 5 M 45 135 v 5"/>
        </g>
      </g>
    }
  </svg>
}

view Typewriter() {
  <g class="carriage">
    <rect class="sheet" x="-33" y="50" width="66" height="50" rx="2"/>
    <path class="print" d="M -25 60 h 50 M -25 68 h 50 M -25 76 h 30"/>
    <rect class="roller" x="-64" y="86" width="128" height="14" rx="7"/>
  </g>
  <path
    class="machine"
    d="M -56 98 H 56 Q 64 98 66 108 L 78 162 Q 80 174 68 174 H -68 Q -80 174 -78 162 L -66 108 Q -64 98 -56 98 Z"
  />
  <path class="roller" d="M -28 98 a 28 20 0 0 0 56 0 Z"/>
  for row in 0..3 {
    for column in 0..(8 + row) {
      <circle class="sheet" cx={column * 13 - 45 - row * 6} cy={129 + row * 12} r="4.4"/>
    }
  }
  <rect class="sheet" x="-34" y="162" width="68" height="6" rx="3"/>
}

pub view Banana(is_earned: Bool) {
  <svg class="banana" class.earned={is_earned} viewBox="0 0 24 24" aria-hidden="true">
    <path d="M 17 2 l 3 0.5 l -0.3 3 C 24 14 16 24 4 20.5 Q 1 19 2 16.5 C 10 17.5 17 13 17.2 5.5 Z"/>
    <path class="ridge" d="M 5 18.6 C 13 20 20 15 19 8"/>
  </svg>
}

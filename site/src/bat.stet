// The drawing of a bat, at the origin. It hangs head down from the top corner of its cell, and
// swings round to the next corner to line its wings up with a slant.
import ./marks { Mark }

pub view Bat(mark: Mark, clue: Mark, is_flying: Bool = false) {
  <g
    class="bat"
    class.awake={mark.is_complete()}
    class.flying={is_flying}
    class.spread={mark.wings is not none}
    class.given-wings={clue.wings is not none}
    data-wings={mark.wings?.name}
  >
    <path class="legs" d="M-5 -17 -2.5 -45M5 -17 2.5 -45"/>
    <Wing/>
    <g transform="scale(-1 1)"><Wing/></g>
    <path
      class="cloak"
      d="M0 -33C12 -28 22 -12 20 4C19 14 12 21 0 22C-12 21 -19 14 -20 4C-22 -12 -12 -28 0 -33Z"
    />
    <ellipse class="belly" cy="-1" rx="14.5" ry="20"/>
    <path class="fold" d="M-15 -18Q2 -8 14 16M15 -18Q8 -14 1.5 -4.5"/>
    <Head/>
  </g>
}

view Wing() {
  <g class="wing">
    <path
      class="skin"
      d="M0 11H8Q17 9 24 15Q36 12 44 -1Q37 0 34 -8Q27 -4 22 -12Q15 -9 8 -15L0 -17Z"
    />
    <path class="fingers" d="M24 15Q31 5 34 -8M24 15Q24 2 22 -12"/>
  </g>
}

view Head() {
  <path class="fur" d="M-10 26Q-13 35 -10 41Q-4 38 -2 32ZM10 26Q13 35 10 41Q4 38 2 32Z"/>
  <ellipse class="fur" cy="25" rx="11" ry="9.5"/>
  <ellipse class="muzzle" cy="20.5" rx="4.6" ry="3.6"/>
  <ellipse class="nose" cy="20.8" rx="2" ry="1.4"/>
  <path class="lids" d="M-7.5 27q2.5 -2.6 5 0M2.5 27q2.5 -2.6 5 0"/>
  <g class="eyes">
    <circle cx="-5" cy="26.5" r="2.5"/>
    <circle cx="5" cy="26.5" r="2.5"/>
    <path d="M-4.3 27.3h0.01M5.7 27.3h0.01"/>
  </g>
}

// A wave's number, which stays upright however its bat hangs.
pub view WaveBadge(wave: Int, is_given: Bool) {
  <g class="wave-badge" class.given={is_given}>
    <circle r="16"/>
    <text dy="0.36em">"{wave}"</text>
  </g>
}

// The small drawings that both the grid and the cliff use.
import ../trail { Color }
import ../wording { Ornament }

// Each hat has its own shape as well as its own color. The middle of its brim is at the origin.
pub view HatShape(color: Color) {
  <g class="hat-shape hat-{color.name}">
    match color {
      :red => {
        <circle cy="-16" r="3.4" class="trim"/>
        <path d="M-10 -2 C-10 -18 10 -18 10 -2 Z"/>
        <rect x="-11" y="-4" width="22" height="5.5" rx="2.5"/>
      }
      :blue => {
        <path d="M-11 1 C-12 -17 9 -17 8.5 1 Z"/>
        <path d="M3 -3.5 Q13 -5 16 1 L1 1 Z"/>
      }
      :yellow => {
        <path d="M-8.5 -4 L-6.5 -13 Q0 -15.5 6.5 -13 L8.5 -4 Z"/>
        <path d="M-8.5 -5 H8.5 L14 2 Q0 -1 -14 2 Z"/>
      }
      :green => {
        <path d="M-5 -6 Q-14 -11 -11 -19 Q-4 -15 -5 -6 Z" class="trim"/>
        <path d="M-9 -1 L-3 -15 L1 -13 L4 -15 L9 -1 Z"/>
        <path d="M-14 -3 Q0 -2.5 15 -1 Q0 4 -12 1 Z"/>
      }
      :purple => {
        <path d="M-7 -1 L-8.5 -18 H8.5 L7 -1 Z"/>
        <path d="M-7.3 -6.5 H7.3 L7 -2 H-7 Z" class="trim"/>
        <rect x="-13" y="-2.5" width="26" height="4" rx="2"/>
      }
    }
  </g>
}

pub view HatIcon(color: Color) {
  <svg class="hat-icon" viewBox="-17 -21 34 25" aria-hidden="true"><HatShape color={color}/></svg>
}

// An ornament hangs from the origin.
pub view OrnamentShape(ornament: Ornament) {
  match ornament {
    :fern => <path
      class="fern"
      d="M0 19 V2 M0 18 Q-3 9 -10 8 M0 18 Q3 9 10 8 M0 11 Q-2 5 -6 3 M0 11 Q2 5 6 3 M0 19 Q-5 14 -10 15 M0 19 Q5 14 10 15"
    />
    :lantern => {
      <path class="iron" d="M0 0 V3 M-5 7 L0 3 L5 7 Z M-4 19 H4"/>
      <path class="flame" d="M-5 7 H5 L4 18 H-4 Z"/>
    }
    :bell => {
      <path class="iron" d="M0 0 V4 M0 16 V19"/>
      <path class="brass" d="M-8 16 Q-5 13 -5 9 C-5 2 5 2 5 9 Q5 13 8 16 Z"/>
    }
  }
}

pub view OrnamentIcon(ornament: Ornament) {
  <svg class="ornament-icon" viewBox="-11 -1 22 22" aria-hidden="true">
    <OrnamentShape ornament={ornament}/>
  </svg>
}

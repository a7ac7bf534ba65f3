// Draws a number of minutes as a row of clock faces, like the timers that children watch.

// How long each clock stands for, so that the longest row has at most two dozen.
pub fn minutes_per_clock(longest: Int) -> Int { max(1, longest.ceil_div(24 * 60)) * 60 }

expect [0, 1_440, 1_441].map(minutes_per_clock) == [60, 60, 120]

pub fn legend(per_clock: Int) -> Text {
  "Each clock is {(per_clock / 60).with_noun("hour", "hours")}."
}

pub view Clocks(minutes: Int, per_clock: Int = 60) {
  <div class="clocks" aria-hidden="true">
    for i in 0..minutes.ceil_div(per_clock) {
      filled = min(per_clock, minutes - i * per_clock)
      <svg viewBox="-12 -12 24 24">
        <circle class="face" r="11.25"/>
        // A stroke that's as wide as its circle fills it, so one dash is a slice.
        <circle
          class="slice"
          class.full={filled == per_clock}
          r="4.5"
          pathLength="{per_clock}"
          stroke-dasharray="{filled} {per_clock}"
        />
        <circle class="ticks" r="8" pathLength="12"/>
        <circle class="pin" r="1.5"/>
      </svg>
    }
  </div>
}

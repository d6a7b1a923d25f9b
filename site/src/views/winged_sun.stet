// The winged sun, which spreads its feathers over a wall that has been solved.

const feathers_a_side = 9

pub view WingedSun() {
  <svg viewBox="-200 -34 400 72" aria-hidden="true">
    for side in [1, -1] {
      <g transform="scale({side} 1) translate(14 -6)">
        for feather in reverse 0..feathers_a_side {
          reach = 180 - 15 * feather
          <g class="feather" style.rotate="{feather * feather / 4 + feather * 2 - 6}deg">
            <path d="M0 -3L{reach - 14} -6Q{reach + 12} -5 {reach - 14} 6L0 3Z" fill="#35b8aa"/>
            <path d="M0 -4L{reach / 2} -5Q{reach / 2 + 22} -3 {reach / 2} 5L0 4Z" fill="#f2c75c"/>
          </g>
        }
      </g>
    }
    <circle cy="-4" r="23" fill="#e0532f" stroke="#f2c75c" stroke-width="5"/>
  </svg>
}

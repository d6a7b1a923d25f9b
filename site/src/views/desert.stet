// The sky and the sand behind the wall.
import random

data Star { x: Int, y: Int, radius: F64 }

fn scatter_stars() -> List<Star> {
  var rng = random.new(3)
  List.filled_by(130, _ => Star {
    x: rng.below(1600),
    y: rng.below(640),
    radius: 0.5 + 1.3 * rng.float(),
  })
}

const stars: List<Star> = scatter_stars()

// The moon crosses the sky as `hour` goes from 1 to 12.
pub view Desert(hour: Int, is_dawn: Bool) {
  moon_x = 130 + 106 * hour
  moon_y = 310 + 2 * (hour - 6) * (hour - 7)

  <div class="desert" class.dawn={is_dawn} aria-hidden="true">
    <svg viewBox="0 0 1600 1000" preserveAspectRatio="xMidYMax slice">
      <g class="night-lights" fill="#fff4d6">
        for i, star in stars key i {
          <circle cx={star.x} cy={star.y} r={star.radius} opacity={star.radius / 2.2}/>
        }
        <path
          d="M0 -35A35 35 0 1 0 30 18A31 31 0 0 1 0 -35Z"
          transform="translate({moon_x} {moon_y})"
        />
      </g>
      <circle class="sun" cx="1130" cy="900" r="110"/>
      <path
        class="lit"
        d="M-110 800L110 520L330 800ZM1270 800L1480 540L1690 800ZM960 800L1070 660L1180 800Z"
      />
      <path
        class="unlit"
        d="M110 520L330 800H170ZM1480 540L1690 800H1540ZM1070 660L1180 800H1100Z"
      />
      <path class="far" d="M0 780Q260 740 560 785T1120 780T1600 765V1000H0Z"/>
      <path class="near" d="M0 880Q300 820 720 870T1600 850V1000H0Z"/>
    </svg>
  </div>
}

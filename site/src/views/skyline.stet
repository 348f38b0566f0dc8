// The telescopes at night, below the flat top of the Gamsberg. It's only decoration.
import random

data Star { x: F64, y: F64, size: F64 }

pub view Skyline() {
  <svg
    class="skyline"
    viewBox="0 0 1300 110"
    preserveAspectRatio="xMaxYMax slice"
    aria-hidden="true"
  >
    for index, star in stars() key index {
      <circle class="star" cx={star.x} cy={star.y} r={star.size}/>
    }
    <path class="flash" d="M958 0L992 78L1026 62Z"/>
    <path
      class="mountain"
      d="M640 110L780 94L826 76L848 55L872 52L930 53L952 72L1010 86L1110 80L1170 90L1230 95L1290 110Z"
    />
    <Telescope x={905.0} size={0.55}/>
    <Telescope x={1010.0} size={1.0}/>
    <Telescope x={1090.0} size={0.62}/>
  </svg>
}

fn stars() -> List<Star> {
  var rng = random.new(23)
  List.filled_by(90, _ => Star {
    // They thin out toward the title, and stop short of it.
    x: 600.0 + 700.0 * rng.float().sqrt(),
    y: 70.0 * rng.float(),
    size: 0.3 + 0.7 * rng.float().powi(3),
  })
}

view Telescope(x: F64, size: F64) {
  <g class="telescope" transform="translate({x} 110) scale({size})">
    <path d="M-20 0L0-36L20 0M-10-18H10L-20 0M-10-18L20 0"/>
    <g transform="translate(0 -38) rotate(-24)">
      <ellipse class="dish" rx="27" ry="7"/>
      <path d="M-27 0L0 15L27 0M-25-2L0-42L25-2M-3-42h6v-5h-6z"/>
    </g>
  </g>
}

// The patterns that diagram.css fills each stage with. Their units are feet.
import ./stage { Stage }

pub view Materials() {
  <svg class="sr-only" aria-hidden="true">
    <defs>
      for stage in Stage.all {
        <pattern id="along-{stage.name}" width="8" height="4" patternUnits="userSpaceOnUse">
          <Tile stage={stage}/>
        </pattern>
        <pattern
          id="across-{stage.name}"
          width="8"
          height="4"
          patternUnits="userSpaceOnUse"
          patternTransform="rotate(90)"
        >
          <Tile stage={stage}/>
        </pattern>
      }
    </defs>
  </svg>
}

view Tile(stage: Stage) {
  match stage {
    :old_roof => {
      <rect width="8" height="4" fill="#9a938a"/>
      <path d="M2 0h2v1H2zM5 3h2v1H5zM0 2h2v1H0z" fill="#8d877d"/>
      <path d="M5 1h2v1H5z" fill="#8f9580"/>
      <Courses color="#756f67"/>
    }
    :tearing_off => {
      <rect width="8" height="4" fill="#9a938a"/>
      <path d="M0 0h4v1h1v1H4v1H3v1H1V3H0V2h1V1H0z" fill="#d9984f"/>
      <Courses color="#756f67"/>
    }
    :stripped => {
      <rect width="8" height="4" fill="#d9984f"/>
      <path d="M0 1h8v1H0z" fill="#cf8c43"/>
      <path
        d="M0 .04h8M0 1h8M0 2h8M0 3h8M2 0v1M6 1v1M4 2v1M7 3v1"
        stroke="#9a6126"
        stroke-width=".08"
      />
    }
    :repaired => {
      <rect width="8" height="4" fill="#f0d093"/>
      <path d="M0 .05h8M4 0v4" stroke="#b58f4a" stroke-width=".1"/>
      <path d="M0 2h8" stroke="#b58f4a" stroke-width=".12" stroke-dasharray=".12 .88"/>
    }
    :waterproofed => {
      <rect width="8" height="4" fill="#3f8fd6"/>
      <path d="M0 .1h8" stroke="#24659f" stroke-width=".2"/>
      <path d="M0 2h8" stroke="#cfe7ff" stroke-width=".1" stroke-dasharray=".5 .5"/>
    }
    :shingled => {
      <rect width="8" height="4" fill="#364252"/>
      <path d="M2 0h2v1H2zM5 3h2v1H5zM0 2h2v1H0zM5 1h2v1H5z" fill="#404e61"/>
      <Courses color="#1f2732"/>
    }
  }
}

// Four rows of staggered shingles.
view Courses(color: Literal) {
  <g stroke={color} stroke-width=".08">
    <path d="M0 .04h8M0 1h8M0 2h8M0 3h8"/>
    <path d="M.04 0v4M2 0v4M4 0v4M6 0v4M1 4V0M3 4V0M5 4V0M7 4V0" stroke-dasharray="1 1"/>
  </g>
}

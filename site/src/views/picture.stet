// Draws a flash on the camera's honeycomb.
import ../camera
import ../flash { Flash }
import ../outlines

// How far the analysis has got.
pub table Stage | label: Str {
  raw           | "Raw"
  cleaned       | "Cleaned"
  fitted        | "Fitted"
}

pub view Picture(flash: Flash, stage: Stage = :fitted) {
  <svg
    class="picture {stage.name}"
    viewBox="-16 -16 32 32"
    role="img"
    aria-label="A flash that's {flash.figures.completeness}% complete, with {flash.figures.stray_light}% stray light"
  >
    <path class="honeycomb" d={outlines.hexagons(camera.pixels())}/>
    for index, layer in outlines.layers(flash.pixels) key index {
      match layer.look {
        :dead => <path class="dead" d={layer.path}/>
        :noise(shade) => <path class="light noise" style.--shade={shade} d={layer.path}/>
        :ring(shade) => <path class="light on-ring" style.--shade={shade} d={layer.path}/>
        :stray(shade) => <path class="light stray" style.--shade={shade} d={layer.path}/>
      }
    }
    <path class="crosses" d={outlines.crosses(flash.pixels)}/>
    <g class="fit">
      <circle class="center" cx={flash.circle.center.x} cy={flash.circle.center.y} r="0.14"/>
      for index, stretch in flash.stretches key index {
        <path class="sector {stretch.sector.name}" d={outlines.sector_arc(flash.circle, index)}/>
      }
    </g>
  </svg>
}

// The light and the weather in the picture.
import math { pi }
import ../art/shapes { Clump }
import ../play
import ../rules/weather { since_dawn, steps_a_day }
import ../rules/wood { Twig }
import ./frame { At }

type Light = dawn | day | dusk | rain

live light = match since_dawn(play.game.step) {
  _ if play.game.is_raining() => Light.rain
  0..=7 => Light.dawn
  8..=47 => Light.day
  else => Light.dusk
}

// This goes behind the trees.
pub view Sky() {
  part_of_day = F64(since_dawn(play.game.step)) / F64(steps_a_day)
  sun_x = (280.0 + 480.0 * part_of_day).round()
  sun_y = (70.0 - 85.0 * (part_of_day * pi).sin()).round()
  is_overcast = play.game.weather.outlook(play.game.step).is_overcast()

  <g class="sky {@light.name}">
    <linearGradient id="sky" x2="0" y2="1">
      <stop class="zenith" offset="0"/>
      <stop class="horizon" offset="0.75"/>
    </linearGradient>
    <radialGradient id="glow">
      <stop offset="0.35" stop-color="#fff6b8"/>
      <stop offset="1" stop-color="#fff6b8" stop-opacity="0"/>
    </radialGradient>
    <rect y={frame.top} width={frame.width} height={frame.height} fill="url(#sky)"/>
    <g class="sun" style.transform="translate({sun_x}px, {sun_y}px)">
      <circle r="80" fill="url(#glow)"/>
      <circle r="30" fill="#ffd54d"/>
    </g>
    <g class="clouds" class.overcast={is_overcast}>
      for i in 0..6 {
        <path d={Clump(F64(i) * 200.0, F64(i % 2) * 26.0 - 24.0, 135, 52).outline()}/>
      }
    </g>
  </g>
}

// A pool of light on each twig that has the sun.
pub view Sunlight() {
  for twig in Twig.all {
    <At spot={twig.spot} class="pool" class.lit={play.game.weather.is_sunny(twig, play.game.step)}>
      <ellipse cy="20" rx="100" ry="56" fill="url(#glow)"/>
    </At>
  }
}

// This goes in front of everything.
pub view Air() {
  for i in 0..5 {
    <g transform="translate({90 + i * 170} 150)">
      <path class="falling" d="M0 0 q12 -1 15 11 q-12 1 -15 -11" style.animation-delay="{i * -7}s"/>
    </g>
  }
  if @light == :rain {
    <pattern id="drops" width="90" height="120" patternUnits="userSpaceOnUse">
      <path
        d="M20 5 l-4 22 M55 45 l-4 22 M82 14 l-3 16 M34 84 l-4 22 M72 92 l-3 16"
        stroke="#eaf4ff"
        stroke-width="2"
      />
    </pattern>
    <rect
      y={frame.top}
      width={frame.width}
      height={frame.height + frame.verge}
      fill="#2c4763"
      opacity="0.16"
    />
    <rect
      class="rainfall"
      y={frame.top - 120}
      width={frame.width}
      height={frame.height + frame.verge + 120}
      fill="url(#drops)"
    />
  }
}

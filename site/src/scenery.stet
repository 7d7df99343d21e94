// The sky, the limestone hills and the rice field. scenery.css colors them for each hour.
import random
import ./puzzle { Hour }
import ./stage { Point, Stage }

// The scenery runs this far each way, to fill the window whatever shape that is.
const reach = 2000

const far_hills = ridge(seed: 7, lowest: 55, highest: 145)
const near_hills = ridge(seed: 12, lowest: 18, highest: 80)
const trees = tree_line(seed: 3)
const stars = scatter(seed: 5, count: 90, highest: 800)
const fireflies = scatter(seed: 9, count: 22, highest: 90)

// Makes the outline of a row of steep, round-topped hills.
fn ridge(seed: Int, lowest: Int, highest: Int) -> Text {
  var rng = random.new(seed)
  var x = -reach
  var outline = "M {x} 0"
  while x < reach {
    half = rng.between(38, 84)
    peak = -rng.between(lowest, highest)
    valley = -rng.between(4, lowest)
    outline.add(" S {x + half * 2 / 5} {peak} {x + half} {peak}")
    outline.add(" S {x + half * 3 / 2} {valley} {x + 2 * half} {valley}")
    x += 2 * half
  }

  "{outline} V 1 H {-reach} Z"
}

fn tree_line(seed: Int) -> Text {
  var rng = random.new(seed)
  var x = -reach
  var outline = "M {x} 1 V -3"
  while x < reach {
    width = rng.between(12, 34)
    outline.add(" a {width / 2} {rng.between(2, 11)} 0 0 1 {width} 0")
    x += width
  }

  "{outline} V 1 Z"
}

fn scatter(seed: Int, count: Int, highest: Int) -> List<Point> {
  var rng = random.new(seed)
  var points = List<Point>()
  for _ in 0..count {
    points.push(Point { x: F64(rng.between(-760, 760)), y: -F64(rng.below(highest)) })
  }

  points
}

// It's drawn from the middle of the ground line, so heights are negative.
pub view Scenery(stage: Stage, hour: Hour) {
  <g
    class="scenery {hour.name}"
    transform="translate({stage.width / 2.0} {stage.ground()})"
    aria-hidden="true"
  >
    <Heavens width={stage.width} height={stage.ground()} hour={hour}/>
    <path class="far" d={far_hills}/>
    <path class="near" d={near_hills}/>
    <path class="trees" d={trees}/>
    <Paddies/>
    <g class="nightly">
      for i, fly in fireflies key i {
        <circle
          class="firefly"
          cx={fly.x}
          cy={fly.y + 50.0}
          r="2"
          style.animation-delay="{-370 * i}ms"
        />
      }
    </g>
    <g transform="translate({stage.hand().x - stage.width / 2.0} {stage.hand().y - stage.ground()})">
      <Flyer size={stage.flyer_scale()}/>
    </g>
  </g>
}

fn sun_height(hour: Hour, sky_height: F64) -> F64 {
  match hour {
    :morning => 112.0
    :afternoon => 0.8 * sky_height
    :dusk => 88.0
    :night => 0.68 * sky_height
  }
}

view Heavens(width: F64, height: F64, hour: Hour) {
  <defs>
    <linearGradient
      id="air"
      gradientUnits="userSpaceOnUse"
      x1="0"
      x2="0"
      y1={-height - 80.0}
      y2="0"
    >
      <stop class="zenith" offset="0"/>
      <stop class="midair" offset="0.55"/>
      <stop class="horizon" offset="1"/>
    </linearGradient>
    <radialGradient id="halo">
      <stop class="light" offset="0" stop-opacity="0.55"/>
      <stop class="light" offset="1" stop-opacity="0"/>
    </radialGradient>
  </defs>
  <rect x={-reach} y={-reach} width={2 * reach} height={reach + 1} fill="url(#air)"/>
  <g class="nightly">
    for i, star in stars key i {
      <circle class="star" cx={star.x} cy={star.y - 60.0} r={0.7 + F64(i % 3) * 0.35}/>
    }
  </g>
  <g transform="translate({width * 0.27} 0)">
    <g class="sun" style.translate="0 {-sun_height(hour, height)}px">
      <circle r="190" fill="url(#halo)"/>
      <circle class="disc" r="34"/>
    </g>
  </g>
  <Cloud x={-width * 0.28} y={-height * 0.78} size={1.0}/>
  <Cloud x={width * 0.1} y={-height * 0.5} size={0.7}/>
  <Cloud x={width * 0.38} y={-height * 0.88} size={1.25}/>
}

view Cloud(x: F64, y: F64, size: F64) {
  <path
    class="cloud"
    transform="translate({x} {y}) scale({size})"
    d="M -110 0 q 10 -20 40 -16 q 12 -30 52 -22 q 34 -20 62 10 q 34 -6 40 14 q 22 0 26 14 Z"
  />
}

// The nearer rows of rice are drawn larger.
view Paddies() {
  <defs>
    <pattern id="rice" width="22" height="15" patternUnits="userSpaceOnUse">
      <path class="rice" d="M 11 14 q -1 -6 -6 -9 M 11 14 q 0 -7 1 -12 M 11 14 q 2 -5 7 -8"/>
    </pattern>
  </defs>
  <rect class="paddy" x={-reach} width={2 * reach} height={reach}/>
  <path
    class="water"
    d="M {-reach} 13 H -120 Q 260 9 {reach} 20 V 44 Q 300 22 -60 30 T {-reach} 24 Z"
  />
  <path class="close" d="M {-reach} 40 Q -400 74 60 54 T {reach} 80 V {reach} H {-reach} Z"/>
  <RiceRows top={2.0} size={0.4} rows={6}/>
  <RiceRows top={40.0} size={0.8} rows={3}/>
  <RiceRows top={78.0} size={1.4} rows={9}/>
}

view RiceRows(top: F64, size: F64, rows: Int) {
  <rect
    transform="translate(0 {top}) scale({size})"
    x={F64(-reach) / size}
    width={F64(2 * reach) / size}
    height={15 * rows}
    fill="url(#rice)"
  />
}

// A child on a water buffalo, drawn from the hand that holds the line.
view Flyer(size: F64) {
  <g class="flyer" transform="scale({size})">
    <path d="M -62 30 Q -52 19 -34 23 Q -16 17 -2 26 L 12 27 L 27 42 Q 24 50 16 47 L 4 44 Q 0 52 -6 54 L -5 70 H -11 L -15 56 L -19 70 H -24 L -23 56 Q -36 59 -46 54 L -46 70 H -52 L -54 56 L -59 70 H -65 Q -62 56 -65 46 Q -67 36 -62 30 Z"/>
    <path class="limb" d="M -63 32 Q -73 40 -70 55" stroke-width="2"/>
    <path class="horn" d="M 13 29 Q -6 28 -3 11 Q 0 23 15 24 Q 24 21 21 10 Q 31 24 17 30 Z"/>
    <path class="limb" d="M -29 22 L -19 27 L -21 38 M -27 6 L -13 7 L 0 0" stroke-width="4"/>
    <circle cx="-28" cy="-5" r="6"/>
    <path class="shirt" d="M -33 2 H -23 L -21 24 H -37 Z"/>
    <path class="hat" d="M -45 -2 L -32 -20 L -13 -11 Q -28 -4 -45 -2 Z"/>
  </g>
}

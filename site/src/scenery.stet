// The mountains, the banks and the water. They never move, so they have a layer that's painted just
// once for each level.
import ./brush
import ./geometry { Line, Point }
import ./ink { Ink, Layer, Rock }
import ./landscape
import ./level { Level }
import ./spate
import ./stage { Stage }

// Each row of these lists is x and y, and then a width, a height or both. The far ones come first.
const ridges = [
  (60.0, -215.0, 620.0, 85.0),
  (-1050.0, -130.0, 800.0, 190.0),
  (1080.0, -130.0, 800.0, 210.0),
  (-470.0, -165.0, 620.0, 85.0),
  (520.0, -160.0, 640.0, 125.0),
]

const boulders = [
  (-600.0, -70.0, 190.0, 95.0),
  (-480.0, -45.0, 150.0, 85.0),
  (-690.0, 90.0, 210.0, 130.0),
  (-540.0, 80.0, 170.0, 100.0),
  (-400.0, 50.0, 130.0, 62.0),
  (-470.0, 175.0, 160.0, 88.0),
  (-335.0, 160.0, 120.0, 60.0),
  (-405.0, 215.0, 60.0, 28.0),
  (-670.0, 500.0, 200.0, 85.0),
  (-560.0, 525.0, 90.0, 36.0),
  (480.0, -50.0, 150.0, 78.0),
  (660.0, 50.0, 240.0, 135.0),
  (410.0, 55.0, 140.0, 64.0),
  (560.0, 150.0, 190.0, 115.0),
  (350.0, 160.0, 150.0, 70.0),
  (470.0, 215.0, 80.0, 36.0),
  (640.0, 400.0, 130.0, 50.0),
]

const woods = [
  (-500.0, -158.0), (-720.0, -100.0), (-860.0, -10.0), (-900.0, 300.0), (860.0, -110.0),
  (900.0, 60.0),
]

const reed_beds = [
  (-590.0, 265.0, 70.0), (-505.0, 530.0, 95.0), (565.0, 415.0, 80.0), (690.0, 540.0, 110.0),
]

// The pine on the right bank. A limb is where it starts, where it ends, its girth and its bow.
const limbs = [
  (Point(665.0, -60.0), Point(628.0, -150.0), 17.0, 16.0),
  (Point(636.0, -140.0), Point(575.0, -205.0), 11.0, -12.0),
  (Point(645.0, -128.0), Point(530.0, -145.0), 6.0, 10.0),
  (Point(622.0, -152.0), Point(700.0, -182.0), 5.0, 7.0),
]

const boughs = [
  (570.0, -207.0, 130.0), (525.0, -148.0, 100.0), (700.0, -184.0, 95.0), (615.0, -178.0, 50.0),
]

pub view Scenery(stage: Stage, water: Level) {
  <Layer stage={stage} class="scenery" aria-hidden="true">
    <Washes/>
    <g transform="scale({stage.stretch.x} {stage.stretch.y})">
      <Mountains/>
      for i, (x, y) in woods key i { <Wood foot={Point(x, y)} seed={i}/> }
      <Pine/>
      <Banks water={water}/>
      if water != :low {
        <path class="streaks" d={spate.streaks(water)} opacity="0.36"/>
      }
    </g>
  </Layer>
  <div class="mist"></div>
}

view Washes() {
  <defs>
    <linearGradient id="fade" x2="0" y2="1">
      <stop offset="0" stop-opacity="0.42"/>
      <stop offset="0.92" stop-opacity="0"/>
    </linearGradient>
    <radialGradient id="blot">
      <stop offset="0.2" stop-opacity="0.16"/>
      <stop offset="1" stop-opacity="0"/>
    </radialGradient>
  </defs>
}

view Mountains() {
  <g fill="url(#fade)">
    for i, (x, y, width, height) in ridges key i {
      <path d={landscape.ridge(Point(x, y), width, height, i)} opacity={0.35 + 0.1 * F64(i)}/>
    }
  </g>
}

view Wood(foot: Point, seed: Int) {
  for depth in 0..3 {
    row = foot + Point(0.0, 10.0 * F64(depth))
    <path
      d={landscape.firs(row, 45.0 + 14.0 * F64(depth), seed * 3 + depth)}
      opacity={0.1 + 0.1 * F64(depth)}
    />
  }
}

view Pine() {
  <g opacity="0.75">
    for i, (from, to, girth, bow) in limbs key i {
      <Ink stroke={brush.paint(Line(from, to), girth, bow, i)}/>
    }
    for i, (x, y, width) in boughs key i {
      <ellipse cx={x} cy={y - 8.0} rx={width * 0.75} ry="26" fill="url(#blot)"/>
      <path d={landscape.needles(Point(x, y), width, i)}/>
    }
  </g>
}

view Banks(water: Level) {
  for i, (x, y, width, height) in boulders key i {
    <ellipse
      cx={x + width * 0.5 * x.sign()}
      cy={y}
      rx={width * 1.2}
      ry={height * 0.6}
      fill="url(#blot)"
    />
  }
  for i, (x, y, width, height) in boulders key i {
    <Awash foot={Point(x, y)} width={width} water={water} seed={i}>
      <Rock foot={Point(x, y)} width={width} height={height} seed={i}/>
    </Awash>
  }
  for i, (x, y, height) in reed_beds key i {
    <path d={landscape.reeds(Point(x, y), height, i)} opacity="0.6"/>
    <path d={landscape.ripples(Point(x, y + 4.0), 90.0, i)} opacity="0.25"/>
  }
}

// Shows only as much of a boulder as stands above the water.
view Awash(foot: Point, width: F64, water: Level, seed: Int, children: view()) {
  <g clip-path={if water != :low { "url(#dry-{seed})" }}>
    children()
  </g>
  if water != :low {
    wave = spate.wave(foot, width, water, seed)
    <clipPath id="dry-{seed}"><path d={wave.above}/></clipPath>
    <path class="wave" d={wave.marks} opacity="0.45"/>
  }
}

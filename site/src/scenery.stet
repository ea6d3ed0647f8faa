// The sky and the water. Each course has its own time of day, which scenery.css paints.
import ./daily { Course }
import ./layout { height, width }

const shore = 292.0

pub view Scenery(course: Course) {
  <g class="scenery {course.name}">
    <defs>
      <linearGradient id="sky" x1="0" y1="0" x2="0" y2="1">
        <stop class="zenith" offset="0"/>
        <stop class="horizon" offset="1"/>
      </linearGradient>
      <linearGradient id="water" x1="0" y1="0" x2="0" y2="1">
        <stop class="shallows" offset="0"/>
        <stop class="deeps" offset="1"/>
      </linearGradient>
    </defs>
    <rect width={width} height={shore} fill="url(#sky)"/>
    if course == :moonshot { <Stars/> }
    <g class="sun">
      <circle class="halo" r="62"/>
      <circle class="halo" r="46"/>
      <circle r="32"/>
    </g>
    <Cloud x={70.0} y={58.0} size={1.0}/>
    <Cloud x={420.0} y={128.0} size={0.7}/>
    <path
      class="far-hills"
      d="M 0 293 V 240 Q 70 196 160 236 T 330 240 T 500 246 T 640 222 V 293 Z"
    />
    <path class="near-hills" d="M 0 293 V 268 Q 110 246 220 272 T 440 274 T 640 262 V 293 Z"/>
    <rect y={shore} width={width} height={height - shore} fill="url(#water)"/>
    <path
      class="glints"
      d="M 120 304 h 46 M 290 300 h 70 M 480 306 h 38 M 24 400 h 40 M 566 412 h 48 M 70 478 h 56 M 520 484 h 36"
    />
    <Reeds x={10.0} lean={1.0}/>
    <Reeds x={width - 10.0} lean={-1.0}/>
  </g>
}

view Stars() {
  for i in 0..48 {
    // Multiplying by large primes scatters them, the same way every time.
    <circle
      class="star"
      cx={i * i * 7919 % 631 + 5}
      cy={i * 104729 % 223 + 6}
      r={0.7 + F64(i % 3) * 0.4}
    />
  }
}

view Cloud(x: F64, y: F64, size: F64) {
  <g transform="translate({x} {y}) scale({size})">
    <path
      class="cloud"
      d="M 0 0 a 14 14 0 0 1 8 -26 a 24 24 0 0 1 44 -10 a 18 18 0 0 1 30 12 a 12 12 0 0 1 2 24 Z"
    />
  </g>
}

view Reeds(x: F64, lean: F64) {
  <g class="reeds" transform="translate({x} {height}) scale({lean} 1)">
    <path d="M 0 0 Q -2 -60 4 -112 M 10 0 Q 12 -40 22 -76 M -6 0 Q -6 -40 -12 -70 M 18 0 Q 22 -24 38 -40"/>
    <path class="heads" d="M 2.5 -96 l 2 -22 M 19 -64 l 4 -16"/>
  </g>
}

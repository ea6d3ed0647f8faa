// The picture of a trip: a pad for each word, and an arc for each leap that's as high as its edits.
import ./daily { Course }
import ./forecast { Forecast }
import ./frog { Frog, Mood }
import ./layout { Arc, Point, arc, hump, pad_line, pad_x, rise }
import ./motion
import ./scenery { Scenery }
import ./tiles { Tiles }
import ./trip { Trip }
import ./wording { capitals }

// While the trip's latest leap is being shown, `progress` says how far it has played.
pub view Pond(course: Course, trip: Trip, outcome: Forecast, progress: F64?) {
  live leap_count = trip.puzzle.leap_count

  // This counts a leap that's under way as a fraction.
  live flown = F64(trip.leaps.size) - 1.0 + motion.flown(progress else 1.0)
  live landed = @flown.floor().to_int_clamped(0, @leap_count)

  <svg
    id="pond"
    class="pond"
    viewBox="0 0 {layout.width} {layout.height}"
    role="img"
    aria-label="A frog on {capitals(trip.word())}, after {trip.leaps.size} of {@leap_count} leaps"
  >
    <Scenery course={course}/>
    for edits in 1..=@leap_count {
      <Level edits={edits} leap_count={@leap_count} is_next={edits == @landed + 1}/>
    }
    if progress is none and outcome.height is some(edits) {
      <path class="aim {outcome.outlook.name}" d={arc(@landed + 1, edits, @leap_count).path()}/>
    }
    for number in 1..=@leap_count {
      <Trail
        path={arc(number, number, @leap_count)}
        flown={(@flown - F64(number - 1)).clamp(0.0, 1.0)}
        is_next={number == @landed + 1}
      />
    }
    <Pad x={pad_x(0, @leap_count)} word={trip.puzzle.home} is_home={true}/>
    for number in 1..@leap_count {
      <Pad x={pad_x(number, @leap_count)} word={trip.leaps.get(number - 1)?.to else ""}/>
    }
    if progress is some(so_far) and trip.leaps.last() is some(leap) {
      <Tiles
        tiles={motion.leaping_tiles(leap.script, so_far)}
        caption_opacity={motion.spread(so_far)}
      />
      <LeapingFrog path={arc(trip.leaps.size, trip.leaps.size, @leap_count)} progress={so_far}/>
    } else {
      <Tiles tiles={motion.resting_tiles(trip.word())}/>
      <g
        class="jumper"
        transform="translate({pad_x(@landed, @leap_count).to_fixed(1)} {pad_line.to_fixed(1)})"
      >
        <Frog mood={resting_mood(trip, outcome)}/>
      </g>
    }
  </svg>
}

fn resting_mood(trip: Trip, outcome: Forecast) -> Mood {
  if trip.is_complete() { return :glad }
  if outcome.outlook is :refused | :risky { :worried } else { :calm }
}

view LeapingFrog(path: Arc, progress: F64) {
  live flown = motion.flown(progress)
  live is_airborne = 0.0 < @flown < 1.0
  live squash = 0.25 * motion.crouch(progress)
  live splash = motion.splash(progress)

  // The frog leans into a leap, and turns a somersault on the one that goes back home.
  live lean = if path.to_x < path.from_x { -360.0 * @flown } else { 22.0 * hump(@flown) }

  if @splash > 0.0 {
    <ellipse
      class="ripple"
      cx={path.to_x}
      cy={pad_line + 5.0}
      rx={48.0 + 50.0 * @splash}
      ry={15.0 + 16.0 * @splash}
      opacity={1.0 - @splash}
    />
  }
  <g class="jumper" transform="translate({path.at(@flown).spelled()})">
    <g transform="rotate({@lean} 0 -24) scale({1.0 + @squash} {1.0 - @squash})">
      <Frog mood={if @is_airborne { :leaping } else { :calm }}/>
    </g>
  </g>
}

// A leap's path, which is dotted until the frog has flown along it.
view Trail(path: Arc, flown: F64, is_next: Bool) {
  if flown < 1.0 { <path class="ahead" d={path.path()}/> }
  if flown > 0.0 { <path class="trail" d={path.path(fraction: flown)}/> }
  <Firefly at={path.at(0.5)} is_caught={flown >= 0.5} is_next={is_next}/>
}

// A line across the sky, at the height of this many edits.
view Level(edits: Int, leap_count: Int, is_next: Bool) {
  <g
    class="level"
    class.next={is_next}
    transform="translate(0 {(pad_line - rise(edits, leap_count)).to_fixed(1)})"
  >
    <line x1="34" x2={layout.width}/>
    <circle cx="18" r="12"/>
    <text x="18" y="5.5">{edits}</text>
  </g>
}

// One waits at the top of each leap, for the frog to catch.
view Firefly(at: Point, is_caught: Bool, is_next: Bool) {
  <g class="firefly" class.next={is_next} transform="translate({at.spelled()})">
    if is_caught {
      <path class="spark" d="M 0 -13 Q 2 -2 13 0 Q 2 2 0 13 Q -2 2 -13 0 Q -2 -2 0 -13"/>
    } else {
      <g class="hover">
        <circle class="glow" r="15"/>
        <path class="wings" d="M 0 -3 C -16 -18 -17 2 0 -3 C 16 -18 17 2 0 -3"/>
        <ellipse class="lamp" cy="2" rx="4.5" ry="5.5"/>
        <circle class="head" cy="-4" r="3"/>
      </g>
    }
  </g>
}

view Pad(x: F64, word: Str, is_home: Bool = false) {
  <g class="pad" class.empty-pad={word.is_empty()} transform="translate({x} {pad_line})">
    <ellipse class="wake" cy="5" rx="49" ry="15"/>
    <path class="leaf" d="M 2 3 L 12 15 A 43 13 0 1 1 27 12.5 Z"/>
    if is_home {
      <g class="lotus" transform="translate(-37 2)">
        for angle in [-64, 64, -32, 32, 0] {
          <path d="M 0 0 Q -9 -11 0 -22 Q 9 -11 0 0" transform="rotate({angle})"/>
        }
      </g>
      <text class="home" y="60">"home"</text>
    }
    <text class="word" class.long={word.size > 5} y="42">
      if word.is_empty() { "?" } else { {capitals(word)} }
    </text>
  </g>
}

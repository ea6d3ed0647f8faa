// The picture of a trip: a pad for each word, and an arc for each leap that's as high as its edits.
import ./daily { Course }
import ./forecast { Forecast }
import ./frog { Frog, Mood }
import ./layout { Point, arc, pad_line, pad_x, rise }
import ./scenery { Scenery }
import ./trip { Trip }
import ./wording { capitals }

pub view Pond(course: Course, trip: Trip, outcome: Forecast) {
  live leap_count = trip.puzzle.leap_count
  live landed = trip.leaps.size
  live mood: Mood = if trip.is_complete() {
    :glad
  } else if outcome.outlook is :refused | :risky {
    :worried
  } else {
    :calm
  }

  <svg
    class="pond"
    viewBox="0 0 {layout.width} {layout.height}"
    role="img"
    aria-label="A frog on {capitals(trip.word())}, after {@landed} of {@leap_count} leaps"
  >
    <Scenery course={course}/>
    for number in 1..=@leap_count {
      <Level edits={number} leap_count={@leap_count} is_next={number == @landed + 1}/>
    }
    for number in 1..=@leap_count {
      path = arc(number, number, @leap_count)
      <path class={if number <= @landed { "trail" } else { "ahead" }} d={path.path()}/>
      <Firefly at={path.at(0.5)} is_caught={number <= @landed} is_next={number == @landed + 1}/>
    }
    if outcome.height is some(edits) {
      <path class="aim {outcome.outlook.name}" d={arc(@landed + 1, edits, @leap_count).path()}/>
    }
    <Pad x={pad_x(0, @leap_count)} word={trip.puzzle.home} is_home={true}/>
    for number in 1..@leap_count {
      <Pad
        x={pad_x(number, @leap_count)}
        word={if number <= @landed { trip.leaps[number - 1].to } else { "" }}
      />
    }
    <g
      class="jumper"
      transform="translate({Point { x: pad_x(@landed, @leap_count), y: pad_line }.spelled()})"
    >
      <Frog mood={@mood}/>
    </g>
  </svg>
}

// A line across the sky, at the height of this many edits.
view Level(edits: Int, leap_count: Int, is_next: Bool) {
  <g
    class="level"
    class.next={is_next}
    transform="translate(0 {pad_line - rise(edits, leap_count)})"
  >
    <line x1="34" x2={layout.width}/>
    <circle cx="18" r="12"/>
    <text x="18" y="5.5">{edits}</text>
  </g>
}

// One waits at the top of each leap, for the frog to catch.
view Firefly(at: Point, is_caught: Bool, is_next: Bool) {
  <g class="firefly" class.next={is_next} transform="translate({at.spelled()})">
    if is_caught {
      <path class="spark" d="M 0 -13 Q 2 -2 13 0 Q 2 2 0 13 Q -2 2 -13 0 Q -2 -2 0 -13"/>
    } else {
      <g class="hover">
        <circle class="glow" r="15"/>
        <path class="wings" d="M 0 -3 C -16 -18 -17 2 0 -3 C 16 -18 17 2 0 -3"/>
        <ellipse class="lamp" cy="2" rx="4.5" ry="5.5"/>
        <circle class="head" cy="-4" r="3"/>
      </g>
    }
  </g>
}

view Pad(x: F64, word: Str, is_home: Bool = false) {
  <g class="pad" class.empty-pad={word.is_empty()} transform="translate({x} {pad_line})">
    <ellipse class="wake" cy="5" rx="49" ry="15"/>
    <path class="leaf" d="M 2 3 L 12 15 A 43 13 0 1 1 27 12.5 Z"/>
    if is_home {
      <g class="lotus" transform="translate(-37 2)">
        for angle in [-64, 64, -32, 32, 0] {
          <path d="M 0 0 Q -9 -11 0 -22 Q 9 -11 0 0" transform="rotate({angle})"/>
        }
      </g>
      <text class="home" y="60">"home"</text>
    }
    <text class="word" y="42">
      if word.is_empty() { "?" } else { {capitals(word)} }
    </text>
  </g>
}

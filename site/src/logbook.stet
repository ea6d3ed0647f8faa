// The leaps that have been made, with what became of each letter.
import ./bag { bill_for }
import ./script_view { Legend, ScriptView }
import ./trip { Leap, Trip }
import ./wording { capitals, edit_count }

pub view Logbook(title: Str, trip: Trip) {
  <section class="logbook" aria-label={title}>
    <ol>
      for i in 0..trip.puzzle.leap_count {
        if trip.leaps.get(i) is some(leap) {
          <li class="made">
            <b>"{capitals(leap.from)} → {capitals(leap.to)}"</b>
            <ScriptView script={leap.script}/>
            <small>"{edit_count(i + 1)}, {price(leap)}"</small>
          </li>
        } else {
          <li class="ahead">
            <b>{edit_count(i + 1)}</b>
            if i + 1 == trip.puzzle.leap_count {
              <small>"back to {capitals(trip.puzzle.home)}"</small>
            }
          </li>
        }
      }
    </ol>
    <Legend/>
  </section>
}

fn price(leap: Leap) -> Text {
  bill = bill_for(leap.script)
  if bill.is_empty() { "free" } else { "paid {bill.map(letter => capitals([letter])).join(" ")}" }
}

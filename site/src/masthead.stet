// The top of the page, where a player picks a course and a day.
import icons { Icon }
import locale
import widgets/tabs { Tabs }
import ./board
import ./choice
import ./daily { Course }
import ./game
import ./help { HelpButton }
import ./lookout_view { LookoutSwitch }
import ./score { star_row }
import ./sound

pub view Masthead() {
  <header>
    <h1>"Ever " <span>"Higher"</span> " " <span>"Leaps"</span></h1>
    <Tabs
      id="courses"
      class="courses"
      aria-label="Courses"
      items={Course.all}
      selected={choice.course}
      on.select={game.open(choice.date, value)}
    >
      view label(course) {
        <b>{course.title}</b>
        stars = board.best_stars(course)
        if stars == 0 {
          <small>"{course.leap_count} leaps"</small>
        } else {
          <small class="stars" role="img" aria-label={stars.with_noun("star", "stars")}>
            {star_row(stars)}
          </small>
        }
      }
    </Tabs>
    <DayPicker/>
    <div class="tools">
      <LookoutSwitch/>
      <button
        class="ghost icon"
        aria-label="Sound"
        title="Sound"
        aria-pressed={sound.is_on}
        on.click={sound.toggle()}
      >
        <Icon name={if sound.is_on { icons.volume_2 } else { icons.volume_x }}/>
      </button>
      <HelpButton/>
    </div>
  </header>
}

view DayPicker() {
  fn move_by(days: Int) {
    if choice.date.plus_days(days) is some(day) { game.open(day, choice.course) }
  }

  <div class="days" role="group" aria-label="Day">
    <button class="ghost icon" aria-label="The day before" on.click={move_by(-1)}>
      <Icon name={icons.chevron_left}/>
    </button>
    <button class="ghost day" title="Go to today" on.click={game.open(choice.today, choice.course)}>
      if choice.date == choice.today { "Today" } else { {locale.date(choice.date)} }
    </button>
    <button
      class="ghost icon"
      aria-label="The day after"
      disabled={choice.date >= choice.today}
      on.click={move_by(1)}
    >
      <Icon name={icons.chevron_right}/>
    </button>
  </div>
}

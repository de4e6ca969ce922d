// The weather of the week or of one summer, with a bar for the warmth of each shift.
import icons { Icon }
import ../game
import ../rules/schedule { summer_count }
import ../rules/weather
import ../words

live schedule = game.season.schedule

pub view Calendar(year: Int) {
  live summer = @schedule.summer(year)

  <div class="forecast">
    if @summer is some(summer) {
      <p class="summer">
        <b>"{words.ordinal(year)} summer"</b>
        <small>"{summer.label} · {year + 1} of {summer_count}"</small>
      </p>
    }
    <ol
      class="calendar"
      aria-label={if @summer is none { "The week's weather" } else { "The summer's weather" }}
    >
      for day, shifts in @schedule.shifts_of(year).chunks(2) key day {
        is_late = @schedule.is_late_summer(shifts[0])
        <li
          class.today={not game.season.is_winter and shifts.has(game.season.shift)}
          class.late={is_late}
        >
          for shift in shifts { <Shift shift={shift}/> }
          <span class="day" aria-hidden="true">
            if is_late { "Late" } else { {weather.days[day].first_bytes(3)} }
          </span>
        </li>
      }
    </ol>
  </div>
}

view Shift(shift: Int) {
  live due = @schedule.weather(shift)

  <div
    class="shift sky-{@due.sky.name}"
    class.past={shift < game.season.shift}
    class.now={not game.season.is_winter and shift == game.season.shift}
    role="img"
    aria-label="{@schedule.shift_name(shift)}: {@due.sky.label}, {@due.degrees} degrees"
  >
    match @due.sky {
      :sun => <Icon name={icons.sun}/>
      :cloud => <Icon name={icons.cloud}/>
      :rain => <Icon name={icons.cloud_rain}/>
    }
    "{@due.degrees}°"
    <i style.height="{@due.degrees * 6}%"></i>
  </div>
}

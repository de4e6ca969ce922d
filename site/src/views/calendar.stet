// The week's weather, with a bar for the warmth of each shift.
import icons { Icon }
import ../game
import ../rules/weather

pub view Calendar() {
  <ol class="calendar" aria-label="The week's weather">
    for day, name in weather.days key day {
      <li class.today={game.week.shift / 2 == day}>
        <Shift shift={day * 2}/>
        <Shift shift={day * 2 + 1}/>
        <span class="day" aria-hidden="true">{name.first_bytes(3)}</span>
      </li>
    }
  </ol>
}

view Shift(shift: Int) {
  live due = weather.week[shift]

  <div
    class="shift sky-{@due.sky.name}"
    class.past={shift < game.week.shift}
    class.now={shift == game.week.shift}
    role="img"
    aria-label="{weather.shift_name(shift)}: {@due.sky.label}, {@due.degrees} degrees"
  >
    match @due.sky {
      :sun => <Icon name={icons.sun}/>
      :cloud => <Icon name={icons.cloud}/>
      :rain => <Icon name={icons.cloud_rain}/>
    }
    "{@due.degrees}°"
    <i style.height="{@due.degrees * 6}%"></i>
  </div>
}

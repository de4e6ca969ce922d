// A game about rescuing ancient belongings from a melting snow patch.
import ./game
import ./rules/weather
import ./views/calendar { Calendar }
import ./views/slope { Slope }

view Page() {
  <div class="game dark">
    <Field/>
  </div>
}

view Field() {
  <main class="field">
    <header>
      <h1>"What the Ice Lets Go"</h1>
      <Calendar/>
    </header>
    <div class="stage"><Slope/></div>
    <aside>
      <h2>{weather.shift_name(min(game.week.shift, weather.shift_count - 1))}</h2>
      <button id="end-shift" class="primary" on.click={game.end_shift()}>"End the shift"</button>
    </aside>
  </main>
}

// The screen on which the shifts are played.
import icons { Icon }
import ../advice
import ../commands
import ../game
import ../hand
import ../rules/museum
import ./calendar { Calendar }
import ./guide { Guide }
import ./notebook { Notebook }
import ./slope { Slope }
import ./tray { Tray }
import ../words

live schedule = game.season.schedule
live shift = game.season.latest_shift()

pub view Field() {
  var shows_guide = false

  <main class="field">
    <header>
      <h1>"What the Ice Lets Go"</h1>
      <button class="help ghost" on.click={@shows_guide = true}>
        <Icon name={icons.book_open}/>"How to play"
      </button>
      <Calendar year={@schedule.year(@shift)}/>
    </header>
    <div class="stage">
      <Slope/>
      <Notice/>
    </div>
    <aside>
      <ShiftHeading/>
      <Tray/>
      <Notebook/>
      <footer>
        <button disabled={not game.log.can_undo()} on.click={commands.run(:undo)}>
          <Icon name={icons.undo_2}/>"Undo"
        </button>
        <button
          id="wide-shot"
          class.unready={game.season.wide_shot_refusal() is not none}
          on.click={commands.run(:wide_shot)}
        >
          <Icon name={icons.scan}/>"Wide shot"
        </button>
        <button
          id="end-shift"
          class="primary"
          class.waiting={game.end_shift.running}
          on.click={commands.run(:end_shift)}
        >
          if @schedule.ending(@shift) == :last {
            "End the {game.log.kind.name}"
          } else {
            "End the shift"
          }
        </button>
      </footer>
    </aside>
    if @shows_guide { <Guide on.close={@shows_guide = false}/> }
  </main>
}

view Notice() {
  <div class="notice" class.capped={@schedule != :week and hand.held is none} role="status">
    if hand.held is some(piece) {
      <p class="advice">
        "Choose a place for {piece.label}. The streams and flags show what will happen."
      </p>
      // Anywhere else, Enter puts the piece down.
      <button
        class="small"
        on.click={hand.send_to_camp()}
        on.keydown.enter={event.stop_propagation()}
      >
        "Back to camp"
      </button>
    } else {
      if game.damage is some(damage) { <p class="damage">{words.damage_report(damage)}</p> }
      <p class="news">{game.news.join(" ")}</p>
      if advice.for_now(game.season) is some(tip) { <p class="advice">{tip}</p> }
    }
  </div>
}

view ShiftHeading() {
  <div class="heading">
    <h2>{@schedule.shift_name(@shift)}</h2>
    <span class="pips" aria-hidden="true">
      for hour in 0..@schedule.weather(@shift).hours {
        <i class.spent={hour >= game.season.hours}></i>
      }
    </span>
    <p class="tally">
      "{museum.saved(game.season.finds).size} saved · {museum.lost(game.season.finds).size} lost"
    </p>
    <p class="hours">"{game.season.hours.with_noun("hour", "hours")} to photograph or lift"</p>
  </div>
}

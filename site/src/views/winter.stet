// The page between two summers of an expedition. It names only what's been saved or lost.
import browser
import icons { Icon }
import ../game
import ../rules/museum
import ../rules/season { Season }
import ../scene/camera
import ../scene/scene
import ../scene/snow
import ../words
import ./calendar { Calendar }
import ./fates { Fates }
import ./guide { Guide }

const sharpness = 1.6

// The slope is slow to draw, so it's kept on a sheet of its own, and only the snow moves.
fn animate(canvas: HTMLCanvasElement) {
  pen = canvas.get_context("2d") else return
  slope = scene.new_sheet() else return
  for sheet in [pen, slope] {
    sheet.canvas.width = (camera.width * sharpness).to_int_clamped()
    sheet.canvas.height = (camera.height * sharpness).to_int_clamped()
    sheet.scale(sharpness, sharpness)
  }

  calm = window.match_media("(prefers-reduced-motion: reduce)")
  var drawn: Season? = none
  loop {
    now = await Window.next_frame()
    if drawn != game.season {
      snow.draw_winter(slope, game.season)
      drawn = game.season
    }

    pen.draw_image(slope.canvas, 0, 0, camera.width, camera.height)
    snow.draw_snowfall(pen, if calm.matches { 0.0 } else { now / 1000.0 })
  }
}

pub view Winter() {
  var shows_guide = false
  live finds = game.season.finds
  live next_year = game.season.schedule.year(game.season.shift)
  live year = game.season.schedule.year(game.season.latest_shift())

  <main class="winter">
    <header>
      <hgroup>
        <p class="eyebrow">"What the Ice Lets Go · Snow patch {game.log.patch}"</p>
        <h1 tabindex="-1" autofocus>"{words.ordinal(@year)} winter"</h1>
      </hgroup>
      <button class="ghost" on.click={@shows_guide = true}>
        <Icon name={icons.book_open}/>"How to play"
      </button>
    </header>
    <canvas
      id="winter-slope"
      role="img"
      aria-label="The snow patch on a winter's night"
      on.mount={await animate(element)}
    ></canvas>
    <aside>
      <div>
        <p class="total"><b class="score">"{museum.score(@finds)}"</b>" points so far"</p>
        <p class="tally">
          "{museum.saved(@finds).size} saved · {museum.lost(@finds).size} lost · {@finds.count(found => found.fate is none)} still in the ice"
        </p>
      </div>
      <section class="next" aria-label="Next summer">
        <h2>"Next summer"</h2>
        <Calendar year={@next_year}/>
        <button class="primary" on.click={game.return_next_summer()}>"Return next summer"</button>
      </section>
      <Fates
        heading="Saved so far"
        finds={museum.saved(@finds)}
        if_none="Nothing has been lifted yet."
      />
      <Fates heading="Lost so far" finds={museum.lost(@finds)} if_none="Nothing has been lost."/>
    </aside>
    if @shows_guide { <Guide on.close={@shows_guide = false}/> }
  </main>
}

// Puts the whole picture together, a frame at a time.
import browser
import ../rules/grid { Layer }
import ../rules/kit { Piece }
import ../rules/season { Season }
import ../rules/thaw { Thaw }
import ./camera { ease, mix }
import ./finds
import ./flags
import ./gear
import ./land
import ./layout { Flag }
import ./paint { Pen }
import ./relief { Relief }
import ./sky
import ./water

// The picture is `progress` of the way from `before` to `after`. Between shifts they're the same.
pub data Frame {
  before: read Season,
  after: read Season,
  forecast: read Season,
  flags: [Flag],
  selected: Int?,
  progress: F64,
  melt: read Thaw?,
  seconds: F64,
}

// The land and the ice are slow to draw, so each is kept on a sheet of its own until it changes.
pub type Scene { pen: Pen, land: Pen, terrain: Pen, drawn_ice: (Layer, F64)? = none }

pub fn Scene.on(canvas: HTMLCanvasElement) -> Scene? {
  Scene { pen: try canvas.get_context("2d"), land: try new_sheet(), terrain: try new_sheet() }
}

pub fn new_sheet() -> Pen? { document.create_element("canvas").get_context("2d") }

pub fn Scene.draw(edit self, frame: Frame) {
  @fit()
  @refresh_terrain(frame)
  (schedule, shift) = (frame.before.schedule, frame.before.latest_shift())
  today = schedule.weather(shift)
  ice = ice_in(frame)

  sky.draw_sky(@pen, today, schedule.since_monday(shift) % 2 == 0, frame.seconds)
  @pen.draw_image(@terrain.canvas, 0, 0, camera.width, camera.height)
  if frame.melt is some(melt) { water.draw_streams(@pen, melt, ice, frame.seconds) }
  water.draw_ripples(@pen, frame.seconds)
  for i, was in frame.before.finds {
    finds.draw_find(@pen, was, frame.after.finds[i], ice, frame.progress)
  }

  draw_kit(@pen, frame, ice)
  if today.sky == :rain { sky.draw_rain(@pen, frame.seconds) }
  if not frame.after.is_under_way() { sky.draw_snowstorm(@pen, frame.progress, frame.seconds) }
  flags.draw_flags(@pen, frame.flags, frame.after, frame.forecast, frame.selected)
}

fn draw_kit(pen: Pen, frame: Frame, ice: Layer) {
  (pace, reach) = if frame.progress < 1.0 { (18.0, 0.8) } else { (2.0, 0.15) }
  for piece in Piece.all {
    plot = frame.before.kit.plots.get(piece) else continue
    swing = (frame.seconds * pace + F64(Int(piece)) * 2.0).sin() * reach
    match piece.tool {
      :blanket => gear.draw_blanket(pen, piece, plot, ice, frame.seconds)
      :digger => gear.draw_digger(pen, piece, plot, ice, swing)
    }
  }
}

fn ice_in(frame: Frame) -> Layer {
  Layer.from(cell => {
    depth = mix(F64(frame.before.ice.at(cell)), F64(frame.after.ice.at(cell)), ease(frame.progress))
    depth.round().to_int_clamped()
  })
}

// Matches the sheets to the screen's own pixels, so that lines stay sharp.
fn Scene.fit(edit self) {
  pixels = (F64(@pen.canvas.client_width) * window.device_pixel_ratio).to_int_clamped(400, 2200)
  if pixels == @land.canvas.width { return }
  scale = F64(pixels) / camera.width
  for pen in [@pen, @land, @terrain] {
    pen.canvas.width = pixels
    pen.canvas.height = (camera.height * scale).to_int_clamped()
    pen.scale(scale, scale)
  }

  land.draw_mountainside(@land)
  @drawn_ice = none
}

fn Scene.refresh_terrain(edit self, frame: Frame) {
  if @drawn_ice is some((ice, progress)) and ice == frame.after.ice and progress == frame.progress {
    return
  }

  @terrain.clear_rect(0, 0, camera.width, camera.height)
  @terrain.draw_image(@land.canvas, 0, 0, camera.width, camera.height)
  land.draw_ice(
    @terrain,
    Relief(frame.before.ice).toward(Relief(frame.after.ice), ease(frame.progress)),
  )
  @drawn_ice = (frame.after.ice, frame.progress)
}

// The sky behind the mountains, and the light and rain in front of them.
import browser
import ../rules/weather { Sky, Weather }
import ./camera { Point }
import ./paint { Pen, at, fade_down, fill, oval, set_stroke }

table colors(sky: Sky) -> (Str, Str) {
  :sun   => ("#4f9bdc", "#fbe9c8")
  :cloud => ("#86a9cc", "#eef0ee")
  :rain  => ("#4b5a6c", "#a3aeb8")
}

pub fn draw_sky(pen: Pen, today: Weather, is_morning: Bool, seconds: F64) {
  (zenith, horizon) = colors(today.sky)
  fade_down(pen, 0.0, 110.0, zenith, horizon)
  pen.fill_rect(0, 0, camera.width, 160)
  if today.sky != :rain {
    draw_sun(pen, if is_morning { 350.0 } else { 655.0 }, today)
  }

  for i in 0..(if today.sky == :sun { 2 } else { 9 }) {
    x = (F64(i) * 317.0 + seconds * (2.0 + F64(i % 3))).floor_mod(camera.width + 200.0) - 100.0
    at(pen, Point { x, y: 26.0 + F64(i * 13 % 36) }, () => {
      color = if today.sky == :rain { "#3c485699" } else { "#ffffffb8" }
      fill(pen, color, "M-70 0 Q-60 -12 -38 -10 Q-24 -28 2 -18 Q22 -26 36 -10 Q62 -12 72 0Z")
    })
  }
}

fn draw_sun(pen: Pen, x: F64, today: Weather) {
  radius = 10.0 + F64(today.degrees) * 0.8
  for halo in [3.2, 2.3, 1.6] {
    oval(pen, "#fff3c430", x, 38.0, radius * halo, radius * halo)
  }

  oval(pen, "#fffbe6", x, 38.0, radius, radius)
}

pub fn draw_rain(pen: Pen, seconds: F64) {
  pen.fill_style = "#22344a24"
  pen.fill_rect(0, 0, camera.width, camera.height)
  set_stroke(pen, "#6f93b588", 1.2)
  pen.begin_path()
  for i in 0..140 {
    y = (F64(i * i * 31) + seconds * 620.0).floor_mod(camera.height)
    x = (F64(i * 379) - y * 0.2).floor_mod(camera.width)
    pen.move_to(x, y)
    pen.line_to(x - 3.2, y + 16.0)
  }

  pen.stroke()
}

// The first snow of the winter closes in as the year's last shift ends.
pub fn draw_snowstorm(pen: Pen, progress: F64, seconds: F64) {
  pen.fill_style = "rgb(214 226 238 / {progress * progress * 0.85})"
  pen.fill_rect(0, 0, camera.width, camera.height)
  for i in 0..(progress * 400.0).to_int_clamped() {
    size = 1.5 + F64(i % 3)
    x = (F64(i * 379) + seconds * 120.0 * size).floor_mod(camera.width)
    y = (F64(i * i * 31) + seconds * 70.0 * size).floor_mod(camera.height)
    oval(pen, "#fff", x, y, size, size)
  }
}

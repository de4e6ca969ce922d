// The same slope on a winter's night, with the ice just as late summer left it.
import browser
import random { Rng }
import ../rules/outlook
import ../rules/season { Season }
import ./camera { Point, mix }
import ./finds
import ./land
import ./paint { Pen, at, fade_down, fill, line, oval }
import ./relief { Relief }

// This is all of the picture that stands still.
pub fn draw_winter(pen: Pen, season: Season) {
  var rng = random.new(7)
  draw_night(pen, edit rng)
  fade_down(pen, 20.0, 130.0, "#dfe9f8", "#7d93bd")
  pen.fill(Path2D(land.far_peaks))
  fill(pen, "#27386b55", land.peak_shadows)
  fill(pen, "#8ea3ca", land.foothills)
  fade_down(pen, 100.0, 700.0, "#b9cae6", "#eef4fd")
  pen.fill(Path2D(land.hillside))
  for i in 0..150 { draw_drift(pen, mix(160.0, 690.0, F64(i) / 150.0), edit rng) }
  draw_frozen_river(pen)
  land.draw_ice(pen, Relief(season.ice))
  for index in outlook.in_sight(season) {
    at(pen, finds.pose(season.finds[index], season.ice).middle(), () => draw_marker(pen, index + 1))
  }

  // Moonlight turns everything blue.
  fade_down(pen, 60.0, camera.height, "#1b2f7a38", "#2a4a9a20")
  pen.fill_rect(0, 0, camera.width, camera.height)
}

fn draw_night(pen: Pen, edit rng: Rng) {
  fade_down(pen, 0.0, 110.0, "#081030", "#33508f")
  pen.fill_rect(0, 0, camera.width, 160)
  for _ in 0..110 {
    size = mix(0.4, 1.2, rng.float())
    oval(pen, "#ffffffc0", rng.float() * camera.width, rng.float() * 90.0, size, size)
  }

  // The northern lights hang in rays, which fade toward the top.
  for ray in 0..250 {
    x = F64(ray) * 4.0
    hem = 46.0 + 14.0 * (x / 83.0).sin() + 6.0 * (x / 31.0).sin()
    glow = 0.4 + 0.2 * (x / 57.0).sin() + 0.12 * rng.float()
    fade_down(pen, hem - 52.0, hem, "#8a6cf000", "rgb(96 245 178 / {glow})")
    pen.fill_rect(x, hem - 52.0, 4, 52)
  }

  oval(pen, "#f4f7ff30", 655.0, 30.0, 22.0, 22.0)
  oval(pen, "#f4f7ff", 655.0, 30.0, 12.0, 12.0)
}

// Only the largest stones still show, each in its own drift.
fn draw_drift(pen: Pen, y: F64, edit rng: Rng) {
  (size, has_stone) = (mix(0.6, 1.4, rng.float()), rng.chance(0.3))
  at(pen, Point { x: rng.float() * camera.width, y }, () => {
    pen.scale(size, size)
    fill(pen, "#6f8cc42e", "M-44 2 Q-6 -6 46 3 Q0 11 -44 2Z")
    fill(pen, "#ffffff80", "M-44 2 Q-10 -14 46 3 Q-6 -3 -44 2Z")
    if has_stone {
      fill(pen, "#535c72", "M-9 1 L-6 -6 2 -9 8 -4 9 2 1 4Z")
      fill(pen, "#fff", "M-9 -3 Q-3 -14 5 -10 Q10 -7 9 -3 Q1 -7 -9 -3Z")
    }
  })
}

fn draw_frozen_river(pen: Pen) {
  fade_down(pen, 700.0, 740.0, "#bfe0f0", "#86b4d6")
  pen.fill(Path2D("{land.riverbank} V740 H0Z"))
  line(
    pen,
    "#ffffffb0",
    1.2,
    "M90 738 L150 722 230 728 290 714 M150 722 L170 710 M520 712 L580 727 680 721 730 738 M580 727 L560 740 M850 714 L900 728 980 722",
  )
  line(pen, "#fff", 8.0, land.riverbank)
}

// A pole marks each find that the crew could see, and gives only its number.
fn draw_marker(pen: Pen, number: Int) {
  oval(pen, "#27386b30", 7.0, 1.0, 17.0, 4.0)
  line(pen, "#4a3524", 3.0, "M0 0 V-50")
  fill(pen, "#d8432a", "M1 -51 Q16 -55 32 -49 L30 -28 Q16 -33 1 -29Z")
  fill(pen, "#fff", "M-11 2 Q0 -9 11 2Z")
  pen.font = "700 15px sans-serif"
  pen.text_align = :center
  pen.fill_text("{number}", 16, -36)
}

pub fn draw_snowfall(pen: Pen, seconds: F64) {
  for i in 0..260 {
    size = 1.0 + F64(i % 4) * 0.6
    x = (F64(i * 379) + seconds * 7.0 * size + 9.0 * (seconds + F64(i)).sin()).floor_mod(
      camera.width
    )
    y = (F64(i * i * 31) + seconds * 19.0 * size).floor_mod(camera.height)
    oval(pen, "#ffffffe0", x, y, size, size)
  }
}

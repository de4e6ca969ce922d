// What's under the pointer.
import ../rules/grid { Layer, Plot }
import ../rules/kit { Piece }
import ../rules/outlook
import ../rules/season { Season }
import ./camera { Point }
import ./layout { Flag }

// Returns none if the point is outside the picture.
pub fn plot_at(point: Point, ice: Layer) -> Plot? {
  if not (0.0 <= point.x <= camera.width and 0.0 <= point.y <= camera.height) { return none }
  grid.plots.min_by(plot => camera.plot_center(plot, ice).distance(point))
}

// Diggers come last, and are drawn over the blankets.
pub fn piece_at(point: Point, season: Season) -> Piece? {
  Piece.all.last_where(piece => {
    center = camera.plot_center(season.kit.plots.get(piece) else return false, season.ice)
    (point.x - center.x).abs() <= 52.0 and (point.y - center.y).abs() <= 44.0
  })
}

// A flag stands for its own find, whatever lies under it.
pub fn find_at(point: Point, season: Season, flags: [Flag]) -> Int? {
  claim if layout.are_readable(flags) {
    every flag in flags {
      if flag.box.has(point) { result == flag.index }
    }
  }

  if flags.first_where(flag => flag.box.has(point)) is some(flag) { return flag.index }
  nearest = try outlook.in_sight(season).min_by(index => gap(point, season, index))
  if gap(point, season, nearest) <= 44.0 { nearest } else { none }
}

fn gap(point: Point, season: Season, index: Int) -> F64 {
  gaps =
    season.finds[index].place().map(cell => camera.cell_center(cell, season.ice).distance(point))
  gaps.min() else panic("a find has no parts")
}

// Small seasons whose figures can be worked out by hand.
import ./catalog { Kind }
import ./find { Find, Part }
import ./grid { Cell, Layer }
import ./season { Season }

const depth = 200

// It lies across the slope, with one part under each of these depths of ice.
pub fn lying(kind: Kind, column: Int, row: Int, covers: [Int]) -> Find {
  Find(kind, List.filled_by(covers.size, i => Part {
    cell: Cell { column: column + i, row },
    level: depth - covers[i],
  }))
}

pub fn on_level_ice(finds: [Find]) -> Season { Season(Layer.filled(0), Layer.filled(depth), finds) }

pub fn end_shifts(edit week: Season, count: Int) {
  for _ in 0..count { week.play(:end_shift) }
}

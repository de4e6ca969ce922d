// The blankets and the diggers that the field leader moves about the slope.
import json { Json }
import ./grid { Cell, Plot }

pub type Tool = blanket | digger

pub table Piece | label: Str  | tool: Tool {
  blanket_a     | "Blanket A" | :blanket
  blanket_b     | "Blanket B" | :blanket
  blanket_c     | "Blanket C" | :blanket
  ingrid        | "Ingrid"    | :digger
  tomas         | "Tomas"     | :digger
}

pub Piece is Json

pub fn Piece.short_label(self) -> Str { @label.strip_prefix("Blanket ") else @label }

// A piece that has no plot is in camp.
pub data Kit { plots: Map<Piece, Plot> = Map() }

pub fn Kit.plots_of(self, tool: Tool) -> List<Plot> {
  claim every plot: Plot {
    result.has(plot) == any piece: Piece { piece.tool == tool and @plots.get(piece) == plot }
  }

  Piece.all.filter(piece => piece.tool == tool).filter_map(piece => @plots.get(piece))
}

pub fn Kit.recall_diggers(edit self) { @plots.retain((piece, _) => piece.tool != :digger) }

// Each piece counts once, even if it shares its plot with another.
pub proof fn counts_each_piece_once(gear: Kit, tool: Tool, cell: Cell) {
  claim gear.plots_of(tool).count(plot => plot.covers(cell)) == Piece.all.count(
    piece => piece.tool == tool and gear.plots.get(piece) is some(plot) and plot.covers(cell)
  )
}

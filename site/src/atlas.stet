// Finds the segments of some outlines that are near a place. Unlike a mesh's, they can be long.
import ./geometry { Segment }
import ./grid { Area, Block, Grid, Id, max_ids }
import ./outline { Outline }

// The segment at `position` in the outline numbered `line`.
pub data Piece { line: Size, position: Size, segment: Segment }

fn Piece.misses(self, area: Area) -> Bool { area.misses(@segment.start, @segment.end) }

pub type Atlas { pub readonly pieces: List<Piece>, blocks: List<Block>, grid: Grid }
  claim @blocks.size == @pieces.size and @pieces.size <= max_ids
  claim every id, piece in @pieces {
    @blocks[id] == Area.around(piece.segment, 0).block() and @grid.has_across(id, @blocks[id])
  }

pub spec fn Atlas.has_all_of(self, outlines: [Outline]) -> Bool {
  every line, outline in outlines {
    every position in 0..outline.segment_count() {
      @pieces.has(Piece { line, position, segment: outline.segment(position) })
    }
  }
}

pub fn Atlas.new(outlines: [Outline]) -> Atlas {
  claim result.has_all_of(outlines)

  var atlas = Atlas { pieces: [], blocks: [], grid: Grid() }
  for line, outline in outlines {
    for position in 0..outline.segment_count() {
      atlas.add(Piece { line, position, segment: outline.segment(position) })
    }
  }

  atlas
}

fn Atlas.add(edit self, piece: Piece) {
  claim @pieces == old @pieces + [piece]

  block = Area.around(piece.segment, 0).block()
  @grid.add_across(Id(@pieces.size), block)
  @blocks.push(block)
  @pieces.push(piece)
}

// Whether every piece that reaches into the area passes the test.
pub fn Atlas.all(self, area: Area, passes: fn(Piece) -> Bool) -> Bool {
  proved require area.low.x <= area.high.x, area.low.y <= area.high.y
  claim if result {
    every piece in @pieces { piece.misses(area) or passes(piece) }
  }

  block = area.block()
  for row in block.top..block.bottom {
    invariant every id, piece in @pieces {
      if max(block.top, @blocks[id].top) < row { piece.misses(area) or passes(piece) }
    }

    for column in block.left..block.right {
      invariant every id, piece in @pieces {
        if max(block.top, @blocks[id].top) == row and max(block.left, @blocks[id].left) < column {
          piece.misses(area) or passes(piece)
        }
      }

      // A long piece is in many of these cells, and is only tested in the first.
      do_pass = @grid.cell(column, row).all(id => {
        column != max(block.left, @blocks[id].left)
          or row != max(block.top, @blocks[id].top)
          or @pieces[id].misses(area)
          or passes(@pieces[id])
      })

      if not do_pass { return false }
    }
  }

  true
}

// Finds the segments of some outlines that are near a place. Unlike a mesh's, they can be long.
import ./geometry { Segment }
import ./grid { Area, Grid, Id }
import ./outline { Outline }

// The segment at `position` in the outline numbered `line`.
pub data Piece { line: Size, position: Size, segment: Segment }

pub type Atlas { pieces: List<Piece>, grid: Grid }

pub fn Atlas.new(outlines: [Outline]) -> Atlas {
  var atlas = Atlas { pieces: [], grid: Grid() }
  for line, outline in outlines {
    for position in 0..outline.segment_count() {
      atlas.add(Piece { line, position, segment: outline.segment(position) })
    }
  }

  atlas
}

fn Atlas.add(edit self, piece: Piece) {
  @grid.add_across(Id(@pieces.size), Area.around(piece.segment, 0))
  @pieces.push(piece)
}

// Whether every piece that reaches into the area passes the test.
pub fn Atlas.all(self, area: Area, passes: fn(Piece) -> Bool) -> Bool {
  @grid.all(area, id => {
    piece = @pieces[id]
    area.misses(piece.segment.start, piece.segment.end) or passes(piece)
  })
}

// The form in which the sheet is kept in the browser between visits. It's mostly flat lists of
// numbers, since a full sheet with its layers has to fit in a few megabytes.
import json { Json }
import ./artwork { Artwork, Layer }
import ./forces { Reach }
import ./garden { Garden, Mark, Strand, is_same_line }
import ./geometry { Coordinate, Point }
import ./look { Look }
import ./outline { Outline, Role }

type Age = Int where 0 <= it <= 1 << 50

pub data Keepsake {
  look: Look,
  reach: Reach,
  age: Age,
  strands: List<KeptStrand>,
  layers: List<List<KeptOutline>>,
}

pub Keepsake is Json

pub data KeptOutline { role: Role, is_closed: Bool, xs: List<Coordinate>, ys: List<Coordinate> }
  where xs.size == ys.size and xs.size > 0

pub KeptOutline is Json

pub data KeptStrand {
  outline: KeptOutline,
  is_fixed: List<Bool>,
  roomy_at: List<Age>,
  fed_until: List<Age>,
} where is_fixed.size == roomy_at.size and is_fixed.size == fed_until.size

pub KeptStrand is Json

pub fn Keepsake.new(artwork: Artwork, look: Look) -> Keepsake {
  Keepsake {
    look,
    reach: artwork.garden.reach,
    age: artwork.garden.age,
    strands: artwork.garden.strands().map(pack_strand),
    layers: artwork.layers.map(layer => layer.outlines.map(pack_outline)),
  }
}

// This is none if what was kept has been changed so that its lines cross.
pub fn Keepsake.artwork(self, seed: Int) -> Artwork? {
  Artwork {
    garden: try Garden.from_strands(@strands.map(unpack_strand), seed, @reach, @age),
    layers: @layers.map(outlines => Frozen.of(Layer { outlines: outlines.map(unpack_outline) })),
  }
}

// A sheet that comes back has the lines that were kept, point for point and mark for mark.
pub proof fn lines_come_back(artwork: Artwork, look: Look, seed: Int) {
  spec garden = artwork.garden
  claim if Keepsake(artwork, look) returns kept {
    if kept.artwork(seed) returns some(back) {
      back.garden.drawing.lines.size == garden.drawing.lines.size
        and back.garden.reach == garden.reach
        and back.garden.age == garden.age
        and every line in 0..garden.drawing.lines.size {
          is_same_line(garden, line, back.garden, line)
        }
    }
  }
}

fn pack_outline(outline: Outline) -> KeptOutline {
  KeptOutline {
    role: outline.role,
    is_closed: outline.is_closed,
    xs: outline.points.map(point => point.x),
    ys: outline.points.map(point => point.y),
  }
}

pub fn unpack_outline(kept: KeptOutline) -> Outline {
  points = List.filled_by(kept.xs.size, i => Point { x: kept.xs[i], y: kept.ys[i] })
  Outline { role: kept.role, is_closed: kept.is_closed, points }
}

fn pack_strand(strand: Strand) -> KeptStrand {
  KeptStrand {
    outline: pack_outline(strand.outline),
    is_fixed: strand.marks.map(mark => mark.is_fixed),
    roomy_at: strand.marks.map(mark => Age(mark.roomy_at)),
    fed_until: strand.marks.map(mark => Age(mark.fed_until)),
  }
}

fn unpack_strand(kept: KeptStrand) -> Strand {
  marks = List.filled_by(kept.is_fixed.size, i => {
    Mark { is_fixed: kept.is_fixed[i], roomy_at: kept.roomy_at[i], fed_until: kept.fed_until[i] }
  })

  Strand { outline: unpack_outline(kept.outline), marks }
}

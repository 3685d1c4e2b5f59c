// Chooses where a design is cut. The rules hold for any stencils, so this only decides how a wall
// looks and how hard it is.
import random { Rng }
import ./designs
import ./levels { Level }
import ./mosaic { Design, Mosaic, Span, Stencil }

// The same level and seed always give the same cut.
pub fn deal(level: Level, seed: Int) -> Mosaic {
  claim result.has_design(designs.design(level)) and result.is_on_course()
  claim result.columns <= 100 and result.rows.size <= 100 and result.homes.size <= 100

  var rng = random.new(seed)
  design = designs.design(level)
  Mosaic.cut(design, stencils_for(level, design, edit rng))
}

fn stencils_for(level: Level, design: Design, edit rng: Rng) -> List<Stencil> {
  var stencils = gaps_for(level, design, edit rng)
  rng.shuffle(edit stencils)

  // Play starts at the top, so everything is turned to put the first gap a fair way on from there.
  turn = rng.between(design.columns / 4, design.columns / 3) - stencils[0].hinge
  for edit stencil in stencils {
    margin = rng.between(min(1, level.margin), level.margin)
    stencil.hinge = (stencil.hinge + turn - margin).floor_mod(design.columns)
    stencil.spans = shifted(stencil.spans, margin)
  }

  stencils
}

// Spaces the sheets evenly around the border, each with its hinge against its first tile.
fn gaps_for(level: Level, design: Design, edit rng: Rng) -> List<Stencil> {
  spacing = design.columns / level.sheets
  width = spacing * 3 / 4
  var stencils = List<Stencil>()
  while stencils.size < level.sheets {
    hinge = stencils.size * spacing
    spans = ragged(design.rows.size, width, edit rng)

    // A sheet would fit both of two gaps of one shape, so this draws again. Twins come in together,
    // so a new shape's twin is new too. Shared gaps are told apart by color.
    if level.gaps != :shared and stencils.any(earlier => earlier.spans == spans) { continue }
    stencils.push(Stencil { hinge, spans })
    match level.gaps {
      :separate => {}
      :twinned => stencils.push(Stencil { hinge: hinge + spacing, spans: mirrored(spans, width) })
      :shared => stencils.push(neighbor(Stencil { hinge, spans }, 2 * width - 2))
    }
  }

  stencils
}

// An outline with one straight side and one that's deeply stepped, so that it never looks like its
// own mirror image.
fn ragged(rows: Size, width: Int, edit rng: Rng) -> List<Span> {
  deepest_step = (width + 1) / 2
  var spans =
    List.filled_by(rows, row => Span { near: 0, far: width - deepest_step * row / (rows - 1) })
  rng.shuffle(edit spans)
  if rng.chance(0.5) { mirrored(spans, width) } else { spans }
}

// The sheet that carries on from this one's far side, up to the depth `end`.
fn neighbor(stencil: Stencil, end: Int) -> Stencil {
  start = stencil.spans.map(span => span.far).min() else panic("a design has rows")
  spans = stencil.spans.map(span => Span { near: span.far, far: end })
  Stencil { hinge: stencil.hinge + start, spans: shifted(spans, -start) }
}

fn mirrored(spans: [Span], width: Int) -> List<Span> {
  spans.map(span => Span { near: width - span.far, far: width - span.near })
}

fn shifted(spans: [Span], columns: Int) -> List<Span> {
  spans.map(span => Span { near: span.near + columns, far: span.far + columns })
}

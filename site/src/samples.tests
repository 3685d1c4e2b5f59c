// Small mosaics whose flips can be worked out by hand.
import ./colors
import ./mosaic { Design, Mosaic, Span, Stencil }

pub fn design_of(rows: [Str]) -> Design {
  Design {
    columns: rows[0].size,
    rows: rows.map(letters => colors.from_letters(letters) else panic("not colors")),
  }
}

// The first sheet has "rb" above "y", and the second has "g" above "pt".
pub fn sample() -> Mosaic {
  Mosaic.cut(design_of([".rb..g..", ".y...pt."]), [
    Stencil { hinge: 1, spans: [Span { near: 0, far: 2 }, Span { near: 0, far: 1 }] },
    Stencil { hinge: 4, spans: [Span { near: 1, far: 2 }, Span { near: 1, far: 3 }] },
  ])
}

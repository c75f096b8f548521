// Says which parts of each row a page's shapes cover. A shape that isn't spared is traced.
import ./recipe { PageShape }
import ./shape { Shape }
import ./spans { Span, are_apart, is_spanned, merged }

pub spec fn is_traced(shapes: [PageShape], x: Int, y: Int) -> Bool {
  any placed in shapes { not placed.is_spared and placed.shape.covers(x, y) }
}

pub spec fn is_spared(shapes: [PageShape], x: Int, y: Int) -> Bool {
  any placed in shapes { placed.is_spared and placed.shape.covers(x, y) }
}

// Whether a pixel is to be recolored.
pub spec fn is_open(shapes: [PageShape], x: Int, y: Int) -> Bool {
  is_traced(shapes, x, y) and not is_spared(shapes, x, y)
}

// Whether a pixel is left out of the patches.
pub spec fn is_covered(shapes: [PageShape], x: Int, y: Int) -> Bool {
  is_traced(shapes, x, y) or is_spared(shapes, x, y)
}

pub spec fn without_spares(shapes: [PageShape]) -> [PageShape] {
  shapes.filter(placed => not placed.is_spared)
}

pub type Stencil {
  traced: List<Shape>,
  spared: List<Shape>,
  pub readonly shapes: ProofOnly<List<PageShape>>,
}

pub fn Stencil.new(shapes: [PageShape]) -> Stencil {
  claim result.shapes == shapes

  Stencil {
    traced: layer_of(shapes, is_spared: false),
    spared: layer_of(shapes, is_spared: true),
    shapes: proof_only(shapes),
  }
}

pub fn Stencil.traced_spans(self, y: Size, width: Size) -> List<Span> {
  claim every x in 0..width { is_spanned(result, x) == is_traced(@shapes, x, y) }
  claim are_apart(result, width)

  merged(spans_of(@traced, y), width)
}

// These are in no order, and may overlap.
pub fn Stencil.spared_spans(self, y: Size) -> List<Span> {
  claim every x: Int { is_spanned(result, x) == is_spared(@shapes, x, y) }

  spans_of(@spared, y)
}

pub fn Stencil.covered_spans(self, y: Size, width: Size) -> List<Span> {
  claim every x in 0..width { is_spanned(result, x) == is_covered(@shapes, x, y) }
  claim are_apart(result, width)

  merged(spans_of(@traced, y) + spans_of(@spared, y), width)
}

fn layer_of(shapes: [PageShape], is_spared: Bool) -> List<Shape> {
  var layer =
    shapes.filter_map(placed => if placed.is_spared == is_spared { placed.shape } else { none })

  // From left to right, most spans join as they're added, which leaves few to sort in each row.
  layer.sort_by_int(shape => shape.bounds().left)
  layer
}

fn spans_of(layer: [Shape], y: Size) -> List<Span> {
  var found = List<Span>()
  for shape in layer { shape.add_spans(y, edit found) }
  found
}

// Says which parts of each row a page's shapes cover. A shape that isn't spared is traced.
import ./recipe { PageShape }
import ./shape { Shape }
import ./spans { Span, are_apart, is_spanned, merged, without }

pub spec fn is_traced(shapes: [PageShape], x: Int, y: Int) -> Bool {
  any placed in shapes { not placed.is_spared and placed.shape.covers(x, y) }
}

pub spec fn is_spared(shapes: [PageShape], x: Int, y: Int) -> Bool {
  any placed in shapes { placed.is_spared and placed.shape.covers(x, y) }
}

// Whether a pixel is to be recolored.
pub spec fn is_open(shapes: [PageShape], x: Int, y: Int) -> Bool {
  is_traced(shapes, x, y) and not is_spared(shapes, x, y)
}

// Whether a pixel is left out of the patches.
pub spec fn is_covered(shapes: [PageShape], x: Int, y: Int) -> Bool {
  is_traced(shapes, x, y) or is_spared(shapes, x, y)
}

pub spec fn without_spares(shapes: [PageShape]) -> [PageShape] {
  shapes.filter(placed => not placed.is_spared)
}

pub type Stencil {
  traced: List<Shape>,
  spared: List<Shape>,
  pub readonly shapes: ProofOnly<List<PageShape>>,
}
  claim is_layer(@traced, @shapes, is_spared: false) and is_layer(@spared, @shapes, is_spared: true)

// Whether it has just the spared shapes, or else just the others.
spec fn is_layer(layer: [Shape], shapes: [PageShape], is_spared: Bool) -> Bool {
  (every placed in shapes {
    if placed.is_spared == is_spared { layer.has(placed.shape) }
  })
    and every shape in layer {
      any placed in shapes { placed.is_spared == is_spared and placed.shape == shape }
    }
}

pub fn Stencil.new(shapes: [PageShape]) -> Stencil {
  claim result.shapes == shapes

  Stencil {
    traced: layer_of(shapes, is_spared: false),
    spared: layer_of(shapes, is_spared: true),
    shapes: proof_only(shapes),
  }
}

// One row of a stencil. The spared spans are in no order, and may overlap.
pub type Strip {
  pub readonly y: Size,
  pub readonly width: Size,
  pub readonly traced: List<Span>,
  pub readonly spared: List<Span>,
  pub readonly shapes: ProofOnly<List<PageShape>>,
}
  claim are_apart(@traced, @width)
  claim every x in 0..@width { is_spanned(@traced, x) == is_traced(@shapes, x, @y) }
  claim every x in 0..@width { is_spanned(@spared, x) == is_spared(@shapes, x, @y) }

pub spec fn Strip.is_of(self, shapes: [PageShape], y: Int, width: Int) -> Bool {
  @shapes == shapes and @y == y and @width == width
}

pub fn Stencil.strip(self, y: Size, width: Size) -> Strip {
  claim result.is_of(@shapes, y, width)

  traced = merged(spans_of(@traced, y), width)
  Strip { y, width, traced, spared: spans_of(@spared, y), shapes: @shapes }
}

pub fn Strip.open(self) -> List<Span> {
  claim every x in 0..@width { is_spanned(result, x) == is_open(@shapes, x, @y) }
  claim are_apart(result, @width)

  without(@traced, @spared, @width)
}

pub fn Strip.covered(self) -> List<Span> {
  claim every x in 0..@width { is_spanned(result, x) == is_covered(@shapes, x, @y) }
  claim are_apart(result, @width)

  merged(@traced + @spared, @width)
}

fn layer_of(shapes: [PageShape], is_spared: Bool) -> List<Shape> {
  claim is_layer(result, shapes, is_spared)

  var layer =
    shapes.filter_map(placed => if placed.is_spared == is_spared { placed.shape } else { none })

  // From left to right, most spans join as they're added, which leaves few to sort in each row.
  layer.sort_by_int(shape => shape.bounds().left)
  layer
}

fn spans_of(layer: [Shape], y: Size) -> List<Span> {
  claim every x: Int {
    is_spanned(result, x) == any shape in layer { shape.covers(x, y) }
  }

  var found = List<Span>()
  for shape in layer { shape.add_spans(y, edit found) }
  found
}

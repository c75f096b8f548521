// Says which parts of each row a page's shapes cover.
import ./recipe { PageShape }
import ./shape { Shape }
import ./spans { Span, are_apart, is_spanned, merged }

pub spec fn is_traced(shapes: [PageShape], x: Int, y: Int) -> Bool {
  any placed in shapes { placed.shape.covers(x, y) }
}

pub type Stencil { traced: List<Shape>, pub readonly shapes: ProofOnly<List<PageShape>> }

pub fn Stencil.new(shapes: [PageShape]) -> Stencil {
  claim result.shapes == shapes

  // From left to right, most spans join as they're added, which leaves few to sort in each row.
  var traced = shapes.map(placed => placed.shape)
  traced.sort_by_int(shape => shape.bounds().left)
  Stencil { traced, shapes: proof_only(shapes) }
}

pub fn Stencil.traced_spans(self, y: Size, width: Size) -> List<Span> {
  claim every x in 0..width { is_spanned(result, x) == is_traced(@shapes, x, y) }
  claim are_apart(result, width)

  var found = List<Span>()
  for shape in @traced { shape.add_spans(y, edit found) }
  merged(found, width)
}

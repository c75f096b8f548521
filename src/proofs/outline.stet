// How a row's crossings add up to the turns around each of its pixels.
part of outline

spec fn turns_at(crossings: [Crossing], x: Int) -> Int {
  crossings.sum(crossing => if crossing.column <= x { crossing.turn } else { 0 })
}

spec fn total_turn(crossings: [Crossing]) -> Int { crossings.sum(crossing => crossing.turn) }

proof fn only_passed_crossings_count(crossings: [Crossing], passed: Int, x: Int) {
  require 0 <= passed <= crossings.size
  require every i, crossing in crossings { (crossing.column <= x) == (i < passed) }
  claim turns_at(crossings, x) == total_turn(crossings[..passed])
}

proof fn an_upright_edge_misses_centers(edge: Edge, x: Int, y: Int) {
  require edge.from.x == edge.to.x, edge.from.y != edge.to.y
  claim edge.side_of(x, y) != 0
  claim (edge.side_of(x, y) < 0) == ((edge.from.y < edge.to.y) == (x >= edge.from.x))
}

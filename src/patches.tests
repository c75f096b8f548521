import ./engine { Version }
import ./palette { drawn, red, yellow }
import ./plan { Palette, Plan }

fn red_to_yellow(is_swap: Bool = false) -> Plan {
  Plan(Palette { old_dabs: [red], new_dabs: [yellow], is_swap })
}

type Spot = Int where 0 <= it < 45

fn page_with_red(spots: [(Spot, Spot)]) -> Picture {
  var page = drawn(List.filled(45, ".".repeat(45)))
  for (x, y) in spots { page.rows[y][x] = red.pixel() }
  page
}

test "nearby specks make one patch, and the largest patch comes first" {
  page = page_with_red([(1, 1), (30, 30), (35, 36), (44, 44)])
  expect find(page, [], Engine(each(Version.all), red_to_yellow())) == [
    Patch { bounds: Rect { left: 24, top: 24, right: 45, bottom: 45 }, pixel_count: 3 },
    Patch { bounds: Rect { left: 0, top: 0, right: 8, bottom: 8 }, pixel_count: 1 },
  ]
}

test "a patch doesn't wrap from the right edge to the left" {
  expect find(page_with_red([(44, 0), (0, 8)]), [], Engine(:simd, red_to_yellow())).size == 2
}

test "only what sticks out of a box is counted, and a swap counts both colors" {
  page = drawn(["rrrrr#b.yyy"])
  boxes = [Rect { left: 0, top: 0, right: 3, bottom: 1 }]
  expect find(page, boxes, Engine(:simd, red_to_yellow())).map(patch => patch.pixel_count) == [2]
  expect find(page, boxes, Engine(:simd, red_to_yellow(is_swap: true)))
      .map(patch => patch.pixel_count)
    == [5]
}

test "each missed pixel is counted once, and boxing the patches leaves none" (
  spots: List<(Spot, Spot)>,
  corners: List<(Spot, Spot)>,
) {
  (page, engine) = (page_with_red(spots), Engine(:simd, red_to_yellow()))
  boxes = corners.map(((left, top)) => Rect { left, top, right: left + 9, bottom: top + 5 })
  missed = Set.of(spots.filter(((x, y)) => not boxes.any(box => box.has(x, y))))

  patches = find(page, boxes, engine)
  expect patches.sum(patch => patch.pixel_count) == missed.size
  expect find(page, boxes + patches.map(patch => patch.bounds), engine).is_empty()
}

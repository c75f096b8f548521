import ./drawing { boxed, sparing }
import ./picture { Rect }
import ./test_colors { drawn, red, yellow }
import ./test_plans { plan_for }

const red_for_yellow = plan_for([red], [yellow], is_swap: true)

test "a swap isn't undone where two boxes overlap" {
  var page = drawn(["ryryry", "ryryry", "ryryry"])
  boxes = [
    Rect { left: 2, top: 1, right: 99, bottom: 99 },
    Rect { left: 1, top: 0, right: 4, bottom: 2 },
  ]
  expect Engine(each(Version.all), red_for_yellow).recolor_page(edit page, Stencil(boxed(boxes)))
    == Tally { changed: 12 }
  expect page == drawn(["rryrry", "rryryr", "ryyryr"])
}

type Column = Int where 0 <= it <= 44
type Line = Int where 0 <= it <= 4

test "just the boxed pixels change, with boxes that are unsorted, empty or off the page" (
  corners: List<(Column, Line, Column, Line)>,
  version: Version,
) {
  boxes = corners.map(((left, top, right, bottom)) => Rect { left, top, right, bottom })
  var page = drawn(List.filled(3, "r".repeat(40)))
  _ = Engine(version, red_for_yellow).recolor_page(edit page, Stencil(boxed(boxes)))

  var expected = drawn(List.filled(3, "r".repeat(40)))
  for (left, top, right, bottom) in corners {
    for y in top..min(bottom, 3) {
      for x in left..min(right, 40) { expected.rows[y][x] = yellow.pixel() }
    }
  }

  expect page == expected
}

test "a spared pixel goes neither way in a swap, whichever line comes first" {
  var page = drawn(["ryryry", "ryryry"])
  traced = boxed([Rect { left: 0, top: 0, right: 5, bottom: 2 }])
  spared = sparing([Rect { left: 1, top: 1, right: 3, bottom: 9 }])
  stencil = Stencil(each(traced + spared, spared + traced, traced + spared + traced))
  expect Engine(each(Version.all), red_for_yellow).recolor_page(edit page, stencil)
    == Tally { changed: 8, spared: 2 }
  expect page == drawn(["yryryy", "yyrryy"])
}

test "a spared pixel is only counted if it would have changed" {
  var page = drawn(["r#rbrr"])
  traced = boxed([Rect { left: 0, top: 0, right: 4, bottom: 1 }])
  stencil = Stencil(traced + sparing([Rect { left: 1, top: 0, right: 6, bottom: 1 }]))
  expect Engine(each(Version.all), red_for_yellow).recolor_page(edit page, stencil)
    == Tally { changed: 1, spared: 1 }
}

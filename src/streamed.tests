import random
import ./drawing { boxed, sparing }
import ./picture { Rect }
import ./png/files { Parts, Side, any_scan, read_from }
import ./png/png
import ./test_colors { red, yellow }
import ./test_plans { plan_for }

const wide_swap = plan_for([red], [yellow], tolerance: 44, is_swap: true)

fn expect_same_as_whole(file: [u8], rects: [Rect], spared: [Rect] = []) {
  boxes = boxed(rects) + sparing(spared)
  (expected, summary) = page.recolor(file, boxes, Engine(:plain, wide_swap))
  var written = List<u8>()
  expect recolor(
    (at, edit into) => read_from(file, at, edit into),
    boxes,
    Engine(:simd, wide_swap),
    bytes => written.extend(bytes),
  ) == summary
  expect png.decode(written) == png.decode(expected)
}

test "makes the page and the report that reading it whole does" (
  width: Side,
  height: Side,
  has_alpha: Bool,
  seed: u64,
) {
  var rng = random.new(seed)
  rects = any_rects(width, height, edit rng)
  spared = any_rects(width, height, edit rng)
  expect_same_as_whole(any_scan(width, height, has_alpha, seed).file(), rects, spared)
}

fn any_rects(width: Side, height: Side, edit rng: random.Rng) -> List<Rect> {
  List.filled_by(rng.below(4), _ => {
    (left, top) = (rng.below(width), rng.below(height))
    Rect { left, top, right: left + 1 + rng.below(40), bottom: top + 1 + rng.below(20) }
  })
}

test "a large page is copied between its boxes, which may end with a band" {
  bottom = each(47, 48, 49)
  expect_same_as_whole(any_scan(600, 200, false, 1).file(), [
    Rect { left: 5, top: 30, right: 500, bottom },
    Rect { left: 0, top: 190, right: 600, bottom: 200 },
  ])
}

test "details are passed on, from before the pixels and after" {
  others: List<(Text, List<u8>)> = [("iCCP", [1]), ("hIST", [2]), ("pHYs", [3, 4])]
  parts = Parts { ..any_scan(50, 50, false, 1), others, trailing: [("tEXt", [5]), ("tIME", [6])] }
  expect_same_as_whole(parts.file(), [Rect { left: 0, top: 0, right: 50, bottom: 50 }])
}

fn expect_same_marks_as_whole(file: [u8], boxes: [Rect]) {
  var written = List<u8>()
  mark((at, edit into) => read_from(file, at, edit into), boxes, bytes => written.extend(bytes))
  expect png.decode(written) == png.decode(page.mark(file, boxes))
}

test "makes the marked copy that reading it whole does" (
  width: Side,
  height: Side,
  has_alpha: Bool,
  seed: u64,
) {
  var rng = random.new(seed)
  boxes = any_rects(width, height, edit rng)
  expect_same_marks_as_whole(any_scan(width, height, has_alpha, seed).file(), boxes)
}

test "a large page is copied between its frames, which may end with a band" {
  bottom = each(43, 44, 45)
  expect_same_marks_as_whole(any_scan(600, 200, false, 1).file(), [
    Rect { left: 5, top: 30, right: 500, bottom },
    Rect { left: 0, top: 190, right: 600, bottom: 200 },
  ])
}

test "a survey finds the same patches" (width: Side, height: Side, seed: u64) {
  file = any_scan(width, height, false, seed).file()
  spared = sparing(each([], [Rect { left: width / 2, top: 0, right: 40, bottom: 20 }]))
  expect survey((at, edit into) => read_from(file, at, edit into), spared, Engine(:simd, wide_swap))
    == page.recolor(file, spared, Engine(:plain, wide_swap)).1
}

test "an excerpt has the same rows" (height: Side, lines: List<Side>, seed: u64) {
  file = any_scan(5, height, false, seed).file()
  spots = lines.map(line => Spot { line_number: 1, page: "a.png", x: 0, y: line - 1 })
  expect excerpt((at, edit into) => read_from(file, at, edit into), spots)
    == Excerpt.of(png.decode(file).picture, spots)
}

test "no dab is taken from a scan that's damaged further down" {
  var parts = any_scan(5, 40, false, 1)
  parts.stored[39 * 16] = 5
  (file, spot) = (parts.file(), Spot { line_number: 1, page: "a.png", x: 0, y: 0 })
  expect excerpt((at, edit into) => read_from(file, at, edit into), [spot]) fails _
}

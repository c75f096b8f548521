import ./test_colors { drawn }

fn framed(width: Size, height: Size, boxes: [Rect]) -> List<Text> {
  var page = drawn(List.filled(height, ".".repeat(width)))
  draw(edit page, boxes)
  page.rows.map(row => row.map(pixel => if pixel == 0xffff_00ff { "#" } else { "." }).join(""))
}

test "a frame has its corners, and stops at the page's edge" {
  expect framed(12, 7, [Rect { left: 5, top: 1, right: 7, bottom: 2 }]) == [
    ".##########.",
    ".####..####.",
    ".##########.",
    ".##########.",
    ".##########.",
    ".##########.",
    "............",
  ]
}

test "a frame is drawn inside another box, in either order" {
  (page, dot) =
    (Rect { left: 0, top: 0, right: 11, bottom: 1 }, Rect { left: 5, top: 0, right: 6, bottom: 1 })

  expect framed(11, 1, [page]) == ["..........."]
  expect framed(11, 1, each([page, dot], [dot, page])) == [".####.####."]
}

type Place = Int where 0 <= it <= 40

test "a frame has the pixels that are 1 to 4 steps from its box" (
  size: (Place, Place),
  drafts: [(Place, Place, Place, Place)?; 4],
) {
  boxes = drafts.filter_map(draft => {
    (left, top, across, down) = try draft
    Rect { left, top, right: left + across + 1, bottom: top + down + 1 }
  })

  for y, line in framed(size.0 + 1, size.1 + 1, boxes) {
    for x, letter in line.bytes {
      expect (letter == '#') == boxes.any(box => 1 <= steps_to(box, x, y) <= 4)
    }
  }
}

// A step may be diagonal.
fn steps_to(box: Rect, x: Int, y: Int) -> Int {
  max((x - x.clamp(box.left, box.right - 1)).abs(), (y - y.clamp(box.top, box.bottom - 1)).abs())
}

import ./picture { Rect }
import ./png/files { png_of }
import ./test_colors { drawn, red, yellow }
import ./test_plans { plan_for }

fn recolor_in(file: [u8], left: Size, right: Size) -> (List<u8>, Summary) {
  box = PageShape {
    line_number: 3,
    page: "a.png",
    shape: :box(Rect { left, top: 0, right, bottom: 9 }),
  }

  recolor(file, [box], Engine(:simd, plan_for([red], [yellow])))
}

test "a new page is recolored in its box, and the rest is pointed out" {
  (file, summary) = recolor_in(png_of(drawn(["r#rb.............rrr..............r"])), 0, 4)
  expect png.decode(file).picture == drawn(["y#yb.............rrr..............r"])
  expect summary.report("a.png", speck_size: 1) == [
    "a.png: 2 pixels changed",
    "  box a.png 16 0 8 1  // missed? 3 similar pixels",
    "  // 1 similar speck not listed",
  ]
}

test "a page with none of the color in its box is copied" {
  scan = png_of(drawn(["b#y"]))
  expect recolor_in(scan, 0, 99) == (scan, Summary { tally: Tally {}, missed: [] })
}

test "a box that's wholly off its page is a mistake" {
  expect recolor_in(png_of(drawn(["rrr"])), 3, 5) fails Mistake { line_number: 3, .. }
}

test "spared pixels are only mentioned if there are some" {
  (changed, spared, heading) = each(
    (15_485, 0, "15,485 pixels changed"),
    (1, 1, "1 pixel changed, 1 spared"),
    (0, 1_234_567, "0 pixels changed, 1,234,567 spared"),
  )

  expect Summary { tally: Tally { changed, spared }, missed: [] }.report("a.png", 0)
    == ["a.png: {heading}"]
}

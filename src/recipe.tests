const colors_only = "old red\nnew gold\n"

test "reads every kind of line" {
  recipe = parse("""
    // The coat and the boots trade colors.
    old #c0302a
    old  page 1.png\t40 50  // in shadow

    new gold
    new rgb(1 2 3)
    swap
    protect #000
    tolerance 20
    speck 0
    box page 1.png 10 20 30 40
    """)

  expect recipe == Recipe {
    old_dabs: [
      :written(2, Color(192, 48, 42)),
      :picked(Spot { line_number: 3, page: "page 1.png", x: 40, y: 50 }),
    ],
    new_dabs: [:written(5, Color(255, 215, 0)), :written(6, Color(1, 2, 3))],
    protected: [:written(8, Color(0, 0, 0))],
    shapes: [
      PageShape {
        line_number: 11,
        page: "page 1.png",
        shape: :box(Rect { left: 10, top: 20, right: 40, bottom: 60 }),
      },
    ],
    is_swap: true,
    tolerance: 20,
    speck_size: 0,
  }
}

test "reads what a Windows editor saves" {
  expect parse("\u{feff}old red\r\nnew gold\r\n") == parse(colors_only)
}

test "a wrong line is refused by its number" {
  line = each(
    "colour red",
    "old",
    "old #c0302",
    "old transparent",
    "old 1 2",
    "protect a.png -1 2",
    "box a.png 1 2 3",
    "box a.png 1 2 0 4",
    "box a.png 1 2 3.5 4",
    "box a.png 1 2 3 99999999999999999999",
    "box a.png 72057594037927936 0 1 1",
    "oval a.png 1 2 3",
    "oval a.png 1 2 0 4",
    "oval a.png 1 2 3 0",
    "oval a.png 40001 2 3 4",
    "oval a.png 1 40001 3 4",
    "oval a.png 1 2 40001 4",
    "oval a.png 1 2 3 65537",
    "outline",
    "outline a.png",
    "outline 0,0 8,0 0,8",
    "outline a.png 0,0 8,0",
    "outline a.png 0,0 4,2 8,4 4,2",
    "spare",
    "spare // box a.png 1 2 3 4",
    "spare a.png 0 0 4 4",
    "spare old red",
    "spare swap",
    "spare spare box a.png 1 2 3 4",
    "sparebox a.png 1 2 3 4",
    "swap red",
    "tolerance 0",
    "tolerance 45",
    "speck many",
  )

  expect parse(colors_only + line) fails Mistake { line_number: 3, .. }
}

test "a recipe needs an old color, and just one new one" {
  expect parse(each("", "old red", "new gold", "old red\nnew gold\nnew blue")) fails Mistake {
    line_number: none,
    ..,
  }
}

test "a printed box can be pasted into a recipe" (left: u16, top: u16, width: u8, height: u8) {
  rect = Rect { left, top, right: left + width + 1, bottom: top + height + 1 }
  expect parse(colors_only + box_line("scan 12 3.png", rect)).shapes
    == [PageShape { line_number: 3, page: "scan 12 3.png", shape: :box(rect) }]
}

test "reads an oval, up to the largest" {
  oval = Oval { left: 40_000, top: 2, width: 3, height: 40_000 }
  expect parse(colors_only + "oval pages 2,3 final.png 40000 2 3 40000").shapes
    == [PageShape { line_number: 3, page: "pages 2,3 final.png", shape: :oval(oval) }]
}

test "an outline's page may have spaces, digits and commas in its name" {
  page = each("p.png", "*", "* 1.png", "pages 2,3 final.png", "1,2  3,4 5,6.PNG", "a.png 0,0 b.png")
  [placed] = parse(
    colors_only + "outline {page}  0,0\t40000,0 40000,0 0,40000 // hem"
  ).shapes else {
    panic("there's one shape")
  }

  expect placed.page == page
  expect placed.shape is :outline(read)
    and read.corners.map(at => "{at.x},{at.y}").join(" ") == "0,0 40000,0 40000,0 0,40000"
}

fn mistake_in(line: Str) -> Text {
  _ = parse(colors_only + line) catch e { return "{e}" }
  panic("the line is sound")
}

test "a wrong corner is named, wherever it is" {
  word =
    each("8", "8,", ",8", "1,2,3", "-1,2", "1,+2", "1.5,2", "1_0,2", "1;2", "40001,0", "0,65536")
  corners = each("{word} 0,0 8,0 0,8", "0,0 {word} 8,0 8,8 0,8", "0,0 8,0 0,8 {word}")
  expect mistake_in("outline a.png {corners}").starts_with("recipe line 3: `{word}` isn't a corner")
}

test "any shape can be spared" {
  line =
    each("  box spare 1.png 1 2 3 4  // missed?", "oval a.png 1 2 3 4", "outline a.png 0,0 8,0 0,8")
  expect parse(colors_only + "spare " + line).shapes
    == [PageShape { ..parse(colors_only + line).shapes[0], is_spared: true }]
}

test "a wrong shape gets the same reason if it's spared" {
  line = each("box a.png 1 2 0 4", "oval", "outline a.png 0,0 8,0", "outline a.png 0,0 8,0 0, 8")
  expect mistake_in("spare " + line) == mistake_in(line)
}

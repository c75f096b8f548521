import ./recipe as recipes
import ./test_colors { blue, drawn, red, yellow }

fn palette_for(text: Str, page: Picture) -> Palette {
  palette_of(recipes.parse(text), (_, spots) => Excerpt.of(page, spots))
}

test "a dab ignores an ink line, and can be in a corner" {
  page = drawn(["rr#rrbbb", "rr#rrbbb", "rr#rrbbb"])
  expect palette_for("old a.png 2 1\nnew #e8b820\nprotect a.png 7 2\nswap\ntolerance 5", page)
    == Palette {
      old_dabs: [red],
      new_dabs: [yellow],
      protected: [blue],
      tolerance: 5,
      is_swap: true,
    }
}

test "a dab takes in five by five pixels, and no more" {
  page = drawn(["bbbbbbb", "brrrrrb", "brbbbrb", "brbbbrb", "brbbbrb", "brrrrrb", "bbbbbbb"])
  expect palette_for("old a.png 3 3\nnew gold", page).old_dabs == [red]
}

test "a dab has to be on the page" {
  expect palette_for("new gold\nold a.png {each("3 0", "0 1")}", drawn(["rrr"])) fails Mistake {
    line_number: 2,
    message: "that's outside the page, which is 3 by 1",
  }
}

test "a dab has to be on something visible" {
  expect palette_for("old a.png 0 0\nnew gold", Picture {
    width: 1,
    rows: [[red.pixel(alpha: 0)]],
  }) fails Mistake { line_number: 1, message: "the page is transparent there" }
}

// Finds the colors of a recipe's dabs, like a paint program's eyedropper.
import ./color { Color, Pixel, alpha_of }
import ./picture { Picture }
import ./plan { Palette }
import ./recipe { Dab, Mistake, Recipe, Spot }

// A dab takes in the pixels this far to each side of its spot.
const radius = 2

// The rows of a page that its dabs take in.
pub data Excerpt { width: Size, height: Size, rows: Map<Size, List<Pixel>> = Map() }

pub fn Excerpt.of(page: Picture, spots: [Spot]) -> Excerpt {
  rows = rows_near(spots).keys().filter(y => y < page.height())
  Excerpt { width: page.width, height: page.height(), rows: Map.of(rows, y => (y, page.rows[y])) }
}

pub fn rows_near(spots: [Spot]) -> Set<Size> {
  var rows = Set<Size>()
  for spot in spots {
    for y in spot.y - radius..=spot.y + radius {
      if Size.of(y) is some(row) { rows.add(row) }
    }
  }

  rows
}

// `load` is called once for each page that has a dab on it.
pub fn palette_of<E>(recipe: Recipe, load: fn(Str, [Spot]) -> Excerpt fails E) -> Palette {
  claim if succeeds {
    are_colors_of(result.old_dabs, recipe.old_dabs)
      and are_colors_of(result.new_dabs, recipe.new_dabs)
      and are_colors_of(result.protected, recipe.protected)
      and result.tolerance == recipe.tolerance
      and result.is_swap == recipe.is_swap
  }

  var picked = Map<Spot, Color>()
  for name, spots in recipe.spots_by_page() {
    page = load(name, spots)
    for spot in spots { picked[spot] = pick(page, spot) }
  }

  Palette {
    old_dabs: colors_of(recipe.old_dabs, picked),
    new_dabs: colors_of(recipe.new_dabs, picked),
    protected: colors_of(recipe.protected, picked),
    tolerance: recipe.tolerance,
    is_swap: recipe.is_swap,
  }
}

// Every dab has a color, and a written one has its own. What's picked from a page is only tested.
spec fn are_colors_of(colors: [Color], dabs: [Dab]) -> Bool {
  colors.size == dabs.size and every i, dab in dabs {
    if dab is :written(_, color) { colors[i] == color }
  }
}

fn colors_of(dabs: [Dab], picked: Map<Spot, Color>) -> List<Color> {
  claim are_colors_of(result, dabs)

  dabs.map(dab => match dab {
    :written(_, color) => color
    :picked(spot) => picked.get(spot) else panic("every spot has been picked")
  })
}

// This takes the median, so that grain or a thin ink line under the dab doesn't sway it.
fn pick(page: Excerpt, spot: Spot) -> Color {
  if spot.x >= page.width or spot.y >= page.height {
    fail Mistake.off_page(spot.line_number, page.width, page.height)
  }

  var colors = List<Color>()
  for y in max(spot.y - radius, 0)..min(spot.y + radius + 1, page.height) {
    row = page.rows.get(y) else panic("an excerpt has the rows near its spots")
    for pixel in row[max(spot.x - radius, 0)..min(spot.x + radius + 1, page.width)] {
      if alpha_of(pixel) > 0 { colors.push(Color.of_pixel(pixel)) }
    }
  }

  if colors.is_empty() {
    fail Mistake { line_number: spot.line_number, message: "the page is transparent there" }
  }

  Color(
    median(colors, color => color.red),
    median(colors, color => color.green),
    median(colors, color => color.blue),
  )
}

fn median(colors: [Color], level: fn(Color) -> u8) -> u8 {
  colors.map(level).sorted()[colors.size / 2]
}

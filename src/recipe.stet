// The author's instructions: her dabs, her colors and her shapes. README.md describes the format.
import colors
import ./color { Color }
import ./outline { Corner, Outline }
import ./oval { Oval }
import ./picture { Coordinate, Rect, max_coordinate }
import ./shape { Shape }
import ./wedge { Tolerance, default_tolerance, max_tolerance }

pub data Recipe {
  old_dabs: List<Dab> = [],
  new_dabs: List<Dab> = [],
  protected: List<Dab> = [],
  shapes: List<PageShape> = [],
  is_swap: Bool = false,
  tolerance: Tolerance = default_tolerance,
  speck_size: Size = 30,  // A patch of at most this many pixels is counted, but not listed.
}

pub type Dab = written(line_number: Size, Color) | picked(Spot)
pub data Spot { line_number: Size, page: Text, x: Size, y: Size }
pub data PageShape { line_number: Size, page: Text, shape: Shape, is_spared: Bool = false }

// No page can have this name, since it doesn't end in .png.
pub fn PageShape.is_on_every_page(self) -> Bool { @page == "*" }

pub fn Dab.line_number(self) -> Size {
  match self {
    :written(line_number, _) => line_number
    :picked(spot) => spot.line_number
  }
}

pub fn Recipe.spots(self) -> List<Spot> {
  (@old_dabs + @new_dabs + @protected).filter_map(dab => if dab is :picked(spot) {
    spot
  } else {
    none
  })
}

pub fn Recipe.spots_by_page(self) -> Map<Text, List<Spot>> { @spots().group_by(spot => spot.page) }

// Fails if the recipe names a page that the book doesn't have.
pub fn Recipe.check_pages(self, names: [Text]) {
  for spot in @spots() { check_page(spot.page, spot.line_number, names) }
  for placed in @shapes {
    if not placed.is_on_every_page() { check_page(placed.page, placed.line_number, names) }
  }
}

fn check_page(page: Str, line_number: Size, names: [Text]) {
  if not names.has(page) {
    fail Mistake { line_number, message: "there's no page named {page}" }
  }
}

// It has no line number if it's about the whole recipe.
pub data Mistake { line_number: Size?, message: Text }

pub fn Mistake.off_page(line_number: Size, width: Size, height: Size) -> Mistake {
  message = "that's outside the page, which is {width} by {height}"
  Mistake { line_number, message }
}

pub Mistake is Shown {
  fn text(self) -> Text {
    if @line_number is some(number) {
      "recipe line {number}: {@message}"
    } else {
      "recipe: {@message}"
    }
  }
}

table Keyword | word: Str   | operands: Str {
  old_color   | "old"       | "an opaque color such as #c0302a, or PAGE X Y"
  new_color   | "new"       | "an opaque color such as #e8b820, or PAGE X Y"
  protect     | "protect"   | "an opaque color such as #c84650, or PAGE X Y"
  box         | "box"       | "PAGE X Y WIDTH HEIGHT, in whole pixels, with a width and height of at least 1"
  oval        | "oval"      | "PAGE X Y WIDTH HEIGHT, in whole pixels up to {max_coordinate}, with a width and height of at least 1"
  outline     | "outline"   | "PAGE X,Y X,Y X,Y ..., with at least three corners that aren't on one straight line"
  spare       | "spare"     | "a box, an oval or an outline, as in `spare box PAGE X Y WIDTH HEIGHT`"
  swap        | "swap"      | "nothing more"
  tolerance   | "tolerance" | "a number from 1 to {max_tolerance}"
  speck       | "speck"     | "a number of pixels"
}

fn Keyword.of(word: Str) -> Keyword? { Keyword.all.first_where(known => known.word == word) }

fn Keyword.misused_at(self, line_number: Size) -> Mistake {
  Mistake { line_number, message: "`{@word}` takes {@operands}" }
}

pub fn parse(text: Str) -> Recipe {
  claim if succeeds { result.old_dabs.size > 0 and result.new_dabs.size > 0 }

  var recipe = Recipe {}
  for index, whole_line in text.trim_prefix("\u{feff}").lines() {
    (line, _comment) = whole_line.cut_text("//")
    if line.is_blank() { continue }
    (word, operands) = cut_first_word(line)
    line_number = index + 1
    keyword = Keyword.of(word) else {
      words = Keyword.all.map(known => known.word).join(", ")
      fail Mistake { line_number, message: "`{word}` isn't one of {words}" }
    }

    recipe.add(keyword, operands, line_number) catch Malformed(_) {
      fail keyword.misused_at(line_number)
    }
  }

  if recipe.old_dabs.is_empty() or recipe.new_dabs.is_empty() {
    fail Mistake { line_number: none, message: "it needs an `old` line and a `new` line" }
  }

  if recipe.new_dabs.size > 1 and not recipe.is_swap {
    fail Mistake { line_number: none, message: "only a swap can have more than one `new` line" }
  }

  recipe
}

fn cut_first_word(text: Str) -> (Str, Str) {
  word = text.words().first() else ""
  (word, text.trim().trim_prefix(word).trim())
}

// The operands aren't the ones that their keyword takes.
type Malformed {}

fn Recipe.add(edit self, keyword: Keyword, operands: Str, line_number: Size) {
  match keyword {
    :old_color => @old_dabs.push(parse_dab(operands, line_number))
    :new_color => @new_dabs.push(parse_dab(operands, line_number))
    :protect => @protected.push(parse_dab(operands, line_number))
    :box | :oval | :outline => @add_shape(keyword, operands, line_number, is_spared: false)
    :spare => @add_spared(operands, line_number)
    :swap => if operands.is_empty() { @is_swap = true } else { fail Malformed {} }
    :tolerance => @tolerance = Tolerance.of(parse_number(operands)) else fail Malformed {}
    :speck => @speck_size = parse_number(operands)
  }
}

fn Recipe.add_spared(edit self, shape_line: Str, line_number: Size) {
  (word, operands) = cut_first_word(shape_line)
  keyword = Keyword.of(word) else fail Malformed {}
  if keyword is not :box | :oval | :outline { fail Malformed {} }
  @add_shape(keyword, operands, line_number, is_spared: true) catch Malformed(_) {
    fail keyword.misused_at(line_number)
  }
}

fn Recipe.add_shape(
  edit self,
  keyword: Keyword,
  operands: Str,
  line_number: Size,
  is_spared: Bool,
) {
  (page, shape) = match keyword {
    :box => parse_box(operands)
    :oval => parse_oval(operands)
    :outline => parse_outline(operands, line_number)
    else => panic("the keyword is a shape's")
  }

  @shapes.push(PageShape { line_number, page, shape, is_spared })
}

fn parse_dab(operands: Str, line_number: Size) -> Dab {
  if colors.parse(operands) is some(written) and written.alpha() == 255 {
    return :written(line_number, Color(written.red(), written.green(), written.blue()))
  }

  (page, x, y) = cut_last_pair(operands)
  :picked(Spot { line_number, page, x, y })
}

fn parse_box(operands: Str) -> (Str, Shape) {
  (corner, width, height) = cut_last_pair(operands)
  (page, left, top) = cut_last_pair(corner)
  if width == 0 or height == 0 { fail Malformed {} }
  right = Size.of(left + width) else fail Malformed {}
  bottom = Size.of(top + height) else fail Malformed {}
  (page, :box(Rect { left, top, right, bottom }))
}

fn parse_oval(operands: Str) -> (Str, Shape) {
  (corner, width, height) = cut_last_pair(operands)
  (page, left, top) = cut_last_pair(corner)
  if width == 0 or height == 0 { fail Malformed {} }
  oval = Oval {
    left: to_coordinate(left),
    top: to_coordinate(top),
    width: to_coordinate(width),
    height: to_coordinate(height),
  }

  (page, :oval(oval))
}

fn parse_outline(operands: Str, line_number: Size) -> (Str, Shape) {
  // The extension ends the name, so that a wrong corner isn't taken for a part of it.
  words = operands.words().list()
  if words.is_empty() { fail Malformed {} }
  last_of_name = words.find_last_where(word => word.lower_ascii().ends_with(".png")) else 0
  written = words[last_of_name + 1..]
  var page = operands
  for word in reverse written { page = page.trim_suffix(word).trim() }

  corners = written.map(word => parse_corner(word) catch Malformed(_) {
    message = "`{word}` isn't a corner, which is X,Y in whole pixels from 0 to {max_coordinate}"
    fail Mistake { line_number, message }
  })

  (page, :outline(Outline.of(corners) else fail Malformed {}))
}

fn parse_corner(word: Str) -> Corner {
  (x, some(y)) = word.cut(',') else fail Malformed {}
  Corner { x: to_coordinate(parse_number(x)), y: to_coordinate(parse_number(y)) }
}

fn to_coordinate(number: Size) -> Coordinate { Coordinate.of(number) else fail Malformed {} }

// Numbers are taken from the end, so that a page's name can have spaces and digits in it.
fn cut_last_pair(text: Str) -> (Str, Size, Size) {
  [_, .., first, second] = text.words().list() else fail Malformed {}
  rest = text.trim_suffix(second).trim().trim_suffix(first).trim()
  (rest, parse_number(first), parse_number(second))
}

fn parse_number(digits: Str) -> Size {
  Size.of(digits.parse_digits(10) else fail Malformed {}) else fail Malformed {}
}

// Returns the line of a recipe that asks for this box.
pub fn box_line(page: Str, rect: Rect) -> Text {
  "box {page} {rect.left} {rect.top} {rect.right - rect.left} {rect.bottom - rect.top}"
}

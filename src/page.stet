// Turns one scan's file into a new page's, and says what happened to it.
import ./color { Pixel }
import ./engine { Engine, Tally }
import ./frames
import ./patch_set { Patch }
import ./patches
import ./picture { Rect }
import ./png/png
import ./recipe { Mistake, PageShape, box_line }
import ./stencil { Stencil }

pub data Summary { tally: Tally, missed: List<Patch> }

pub spec fn Summary.describes(
  self,
  scan: [List<Pixel>],
  shapes: [PageShape],
  engine: Engine,
) -> Bool {
  engine.is_tally_right(@tally, scan, shapes)
    and patches.are_reported(scan, shapes, engine.plan, @missed)
}

pub fn recolor(take file: List<u8>, shapes: [PageShape], engine: Engine) -> (List<u8>, Summary) {
  claim if succeeds {
    any png.decode(bytes) returned scan {
      bytes == file and result.1.describes(scan.picture.rows, shapes, engine)
    }
  }

  // What's encoded is the scan, with what's traced and not spared recolored.
  claim before png.Scan.encode(page) {
    any png.decode(bytes) returned scan {
      bytes == file
        and page.matches_but_for_pixels(scan)
        and engine.is_page_right(scan.picture.rows, page.picture.rows, shapes)
    }
  }

  claim if succeeds and result.1.tally.changed > 0 {
    any png.Scan.encode(_) returned bytes { result.0 == bytes }
  }

  // A page with no changes is an exact copy of its scan.
  claim if succeeds and result.1.tally.changed == 0 { result.0 == old file }

  var scan = png.decode(file)
  stencil = stencil_on_page(shapes, scan.picture.width, scan.picture.height())
  missed = patches.find(scan.picture, stencil, engine)
  tally = engine.recolor_page(edit scan.picture, stencil)
  (if tally.changed == 0 { file } else { scan.encode() }, Summary { tally, missed })
}

// Turns a new page's file into its marked copy's.
pub fn mark(file: [u8], boxes: [Rect]) -> List<u8> {
  // What's encoded is the page, with just its frames drawn.
  claim before png.Scan.encode(marked) {
    any png.decode(bytes) returned unmarked {
      bytes == file
        and marked.matches_but_for_pixels(unmarked)
        and frames.is_page_marked(unmarked.picture.rows, marked.picture.rows, boxes)
    }
  }

  claim if succeeds {
    any png.Scan.encode(_) returned bytes { result == bytes }
  }

  var page = png.decode(file)
  frames.draw(edit page.picture, boxes)
  page.encode()
}

pub fn stencil_on_page(shapes: [PageShape], width: Size, height: Size) -> Stencil {
  claim if succeeds { result.shapes == shapes }
  claim succeeds == every placed in shapes {
    placed.page == "*" or placed.shape.bounds().left < width and placed.shape.bounds().top < height
  }

  for placed in shapes {
    bounds = placed.shape.bounds()
    if not placed.is_on_every_page() and (bounds.left >= width or bounds.top >= height) {
      fail Mistake.off_page(placed.line_number, width, height)
    }
  }

  Stencil(shapes)
}

// Returns the patches that are too large to be specks.
pub fn Summary.listed(self, speck_size: Size) -> List<Patch> {
  @missed.filter(patch => patch.pixel_count > speck_size)
}

// Each patch's line can be pasted into the recipe as it is.
pub fn Summary.report(self, name: Str, speck_size: Size) -> List<Text> {
  var heading = "{name}: {@tally.changed.with_noun("pixel", "pixels")} changed"
  if @tally.spared > 0 { heading += ", {@tally.spared.with_commas()} spared" }
  var lines: List<Text> = [heading]
  for patch in @listed(speck_size) {
    size = patch.pixel_count.with_noun("similar pixel", "similar pixels")
    lines.push("  {box_line(name, patch.bounds)}  // missed? {size}")
  }

  speck_count = @missed.count(patch => patch.pixel_count <= speck_size)
  if speck_count > 0 {
    lines.push("  // {speck_count.with_noun("similar speck", "similar specks")} not listed")
  }

  lines
}

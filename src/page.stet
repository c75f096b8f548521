// Turns one scan's file into a new page's, and says what happened to it.
import ./color { Pixel }
import ./engine { Engine }
import ./patch_set { Patch }
import ./patches
import ./picture { Rect }
import ./png/png
import ./recipe { Mistake, PageBox, box_line }

pub data Summary { changed_count: Size, missed: List<Patch> }

pub spec fn Summary.describes(self, scan: [List<Pixel>], boxes: [PageBox], engine: Engine) -> Bool {
  @changed_count == engine.change_count(scan, rects_of(boxes))
    and patches.are_reported(scan, rects_of(boxes), engine.plan, @missed)
}

pub spec fn rects_of(boxes: [PageBox]) -> [Rect] { boxes.map(box => box.rect) }

pub fn recolor(take file: List<u8>, boxes: [PageBox], engine: Engine) -> (List<u8>, Summary) {
  claim if succeeds {
    any png.decode(bytes) returned scan {
      bytes == file and result.1.describes(scan.picture.rows, boxes, engine)
    }
  }

  // What's encoded is the scan, with its boxes recolored and nothing else changed.
  claim before png.Scan.encode(page) {
    any png.decode(bytes) returned scan {
      bytes == file
        and page.matches_but_for_pixels(scan)
        and engine.is_page_right(scan.picture.rows, page.picture.rows, rects_of(boxes))
    }
  }

  claim if succeeds and result.1.changed_count > 0 {
    any png.Scan.encode(_) returned bytes { result.0 == bytes }
  }

  // A page with no changes is an exact copy of its scan.
  claim if succeeds and result.1.changed_count == 0 { result.0 == old file }

  var scan = png.decode(file)
  rects = rects_on_page(boxes, scan.picture.width, scan.picture.height())
  missed = patches.find(scan.picture, rects, engine)
  changed_count = engine.recolor_boxes(edit scan.picture, rects)
  (if changed_count == 0 { file } else { scan.encode() }, Summary { changed_count, missed })
}

pub fn rects_on_page(boxes: [PageBox], width: Size, height: Size) -> List<Rect> {
  claim if succeeds { result == rects_of(boxes) }
  claim succeeds == every box in boxes { box.rect.left < width and box.rect.top < height }

  for box in boxes {
    if box.rect.left >= width or box.rect.top >= height {
      fail Mistake.off_page(box.line_number, width, height)
    }
  }

  boxes.map(box => box.rect)
}

// Each patch's line can be pasted into the recipe as it is.
pub fn Summary.report(self, name: Str, speck_size: Size) -> List<Text> {
  var lines: List<Text> = ["{name}: {@changed_count.with_noun("pixel", "pixels")} changed"]
  for patch in @missed.filter(patch => patch.pixel_count > speck_size) {
    size = patch.pixel_count.with_noun("similar pixel", "similar pixels")
    lines.push("  {box_line(name, patch.bounds)}  // missed? {size}")
  }

  speck_count = @missed.count(patch => patch.pixel_count <= speck_size)
  if speck_count > 0 {
    lines.push("  // {speck_count.with_noun("similar speck", "similar specks")} not listed")
  }

  lines
}

// Writes the marked copies of a book's new pages.
import cores
import io
import system
import ./book { Outcome }
import ./fallback { try_bands }
import ./page
import ./picture { Rect }
import ./streamed

pub data Marks { out: Path, folder: Path, speck_size: Size }
pub data Unmarked { name: Text, reason: Text }

// Marks each page that was written, on all cores, and returns those that it couldn't.
pub fn Marks.write(self, outcomes: [(Text, Outcome)]) -> List<Unmarked> {
  cores.map(outcomes, ((name, outcome)) => @try_page(name, outcome)).filter_map(found => found)
}

fn Marks.try_page(self, name: Str, outcome: Outcome) -> Unmarked? {
  // A page that failed gets no copy, and any other is framed at each patch that isn't a speck.
  claim before Marks.write_copy(marks, copied, boxes) {
    marks == self
      and copied == name
      and outcome is :written(summary)
      and boxes == summary.missed
        .filter(patch => patch.pixel_count > @speck_size)
        .map(patch => patch.bounds)
  }

  claim (result is none) == (outcome is :failed(_) or Marks.write_copy returned _)

  :written(summary) = outcome else return none
  @write_copy(name, summary.listed(@speck_size).map(patch => patch.bounds)) catch e {
    return Unmarked { name, reason: "{e}" }
  }

  none
}

fn Marks.write_copy(self, name: Str, boxes: [Rect]) {
  // On every path, a copy comes from its own page and its own boxes, and keeps its name.
  claim before io.open(opened) { opened == @page_path(name) }
  claim before streamed.mark(_, given, _) { given == boxes }
  claim before page.mark(unmarked, given) {
    given == boxes and any io.File.read_all(_, _) returned bytes { bytes == unmarked }
  }

  claim before io.save_with(saved, _, _) { saved == @copy_path(name) }
  claim before io.save(saved, bytes, _) {
    saved == @copy_path(name) and any page.mark(_, _) returned made { bytes == made }
  }

  claim if succeeds {
    io.save returned _
      or io.save_with returned _
        and if boxes.is_empty() {
          io.File.read_with(at: 0, max_bytes: system.no_limit) returned _
        } else {
          streamed.mark returned _
        }
  }

  // Unless a file lets it down, it doesn't give up before it has read the page whole.
  claim if fails { fails io.Error or page.mark called }

  file = io.open(@page_path(name))
  path = @copy_path(name)
  if boxes.is_empty() { return io.save_with(path, add => file.read_with(add)) }
  in_bands = try_bands(:write_marked_copy, () => io.save_with(path, add => {
    streamed.mark((at, edit into) => file.read_at(at, edit into), boxes, add)
  }))

  if in_bands is none { io.save(path, page.mark(file.read_all(), boxes)) }
}

fn Marks.page_path(self, name: Str) -> Path { "{@out}/{name}" }
fn Marks.copy_path(self, name: Str) -> Path { "{@folder}/{name}" }

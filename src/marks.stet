// Writes the marked copies of a book's new pages.
import cores
import io
import ./book { Outcome }
import ./page
import ./picture { Rect }
import ./png/problem { Problem }
import ./streamed

pub data Marks { out: Path, folder: Path, speck_size: Size }
pub data Unmarked { name: Text, reason: Text }

// Marks each page that was written, on all cores, and returns those that it couldn't.
pub fn Marks.write(self, outcomes: [(Text, Outcome)]) -> List<Unmarked> {
  cores.map(outcomes, ((name, outcome)) => @try_page(name, outcome)).filter_map(found => found)
}

fn Marks.try_page(self, name: Str, outcome: Outcome) -> Unmarked? {
  :written(summary) = outcome else return none
  @write_copy(name, summary.listed(@speck_size).map(patch => patch.bounds)) catch e {
    return Unmarked { name, reason: "{e}" }
  }

  none
}

fn Marks.write_copy(self, name: Str, boxes: [Rect]) {
  file = io.open("{@out}/{name}")
  path: Path = "{@folder}/{name}"
  if boxes.is_empty() { return io.save_with(path, add => file.read_with(add)) }
  io.save_with(path, add => {
    streamed.mark((at, edit into) => file.read_at(at, edit into), boxes, add)
  }) catch Problem(_) {
    io.save(path, page.mark(file.read_all(), boxes))
  }
}

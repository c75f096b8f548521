// Writes a book's new pages on all cores. A core's tasks take turns to compute, so that it can
// start on one page while others wait for the disk.
import cores
import io
import queue { Queue }
import system
import tasks
import ./engine { Engine, Tally }
import ./fallback { try_bands }
import ./folders { Folders }
import ./page { Summary }
import ./recipe { PageShape }
import ./scans { OpenScan, likely_size, read_scan }
import ./streamed

pub data Book { folders: Folders, names: List<Text>, shapes: List<PageShape> }
pub type Outcome = written(Summary) | failed(reason: Text)

// If this many pages are waiting, it's the disk that's holding things up.
const tasks_per_core = 4

type Turn {}

locked port Pages = Pile { take_next, record, sorted_outcomes }

type Pile { waiting: List<Text>, outcomes: List<(Text, Outcome)> = [] }

fn Pile.take_next(edit self) -> Text? { @waiting.pop() }

fn Pile.record(edit self, take name: Text, take outcome: Outcome) {
  @outcomes.push((name, outcome))
}

fn Pile.sorted_outcomes(self) -> List<(Text, Outcome)> {
  @outcomes.sorted_by(((name, _)) => name[..])
}

// Returns what became of each page, sorted by name.
pub fn Book.write(self, engine: Engine) -> List<(Text, Outcome)> {
  // The largest is taken first, so that a spread doesn't run on alone at the end.
  waiting =
    @names.map(name => (likely_size(@folders.scans, name), name)).sorted().map(pair => pair.1)
  with Pages = Pile { waiting } {
    cores.each(min(cores.count(), @names.size), _ => @work_on_core(engine))
    Pages.sorted_outcomes()
  }
}

fn Book.work_on_core(self, engine: Engine) {
  Queue<Turn>.new(1).with_handle(turns => {
    _ = queue.try_put(turns, Turn {})
    tasks.each_index(tasks_per_core, _ => {
      while queue.pop(turns) is :ok(turn) and Pages.take_next() is some(name) {
        var held: Turn? = copy turn
        outcome = Outcome.written(
          @write_page(name, engine, () => pass_on(edit held, turns))
        ) catch e {
          Outcome.failed("{e}")
        }

        pass_on(edit held, turns)
        Pages.record(name, outcome)
      }

      queue.close(turns)
    })
  })
}

fn pass_on(edit held: Turn?, turns: fn(take queue.Request<Turn>) -> queue.Response<Turn>) {
  if held.take() is some(turn) { _ = queue.try_put(turns, turn) }
}

// It calls `end_turn` once it has only waiting left.
fn Book.write_page(self, name: Str, engine: Engine, end_turn: fn()) -> Summary {
  // On either path, a page comes from its own scan and its own shapes, and keeps its name.
  spec own_shapes = @shapes.filter(placed => placed.page == name or placed.page == "*")
  claim before OpenScan.new(folder, opened) { folder == @folders.scans and opened == name }
  claim before streamed.survey(_, given, used) { given == own_shapes and used == engine }
  claim before streamed.recolor(_, given, used, _) { given == own_shapes and used == engine }
  claim before page.recolor(scan, given, used) {
    given == own_shapes and used == engine and any read_scan(folder, opened) returned bytes {
      folder == @folders.scans and opened == name and bytes == scan
    }
  }

  claim before io.save_with(path, _, _) { path == @out_path(name) }
  claim before io.save(path, bytes, _) {
    path == @out_path(name) and any page.recolor(_, _, _) returned made { bytes == made.0 }
  }

  claim if succeeds {
    (any stream_page(_, _, _, _, _) returned summary { result == summary })
      or io.save returned _ and any page.recolor(_, _, _) returned made { result == made.1 }
  }

  shapes = @shapes.filter(placed => placed.page == name or placed.is_on_every_page())
  out = @out_path(name)
  in_bands = try_bands(:write_page, () => {
    stream_page(OpenScan(@folders.scans, name), out, shapes, engine, end_turn)
  })

  if in_bands is some(summary) { return summary }
  (file, summary) = page.recolor(read_scan(@folders.scans, name), shapes, engine)
  io.save(out, file)
  summary
}

fn Book.out_path(self, name: Str) -> Path { "{@folders.out}/{name}" }

// This abandons a save, so that an exact copy of the scan can be saved instead.
type Unchanged {}

fn stream_page(
  scan: OpenScan,
  out: Path,
  shapes: [PageShape],
  engine: Engine,
  end_turn: fn(),
) -> Summary {
  // A page is saved as a copy of its scan just when no pixel has changed.
  claim if succeeds { (result.tally.changed == 0) == (save_copy returned _) }
  claim if succeeds { io.save_with returned _ }
  claim if succeeds {
    (any streamed.survey(_, _, _) returned summary { result == summary })
      or any streamed.recolor(_, _, _, _) returned summary { result == summary }
  }

  var summary = Summary { tally: Tally {}, missed: [] }
  if shapes.all(placed => placed.is_spared) {
    summary = streamed.survey((at, edit into) => scan.file.read_at(at, edit into), shapes, engine)
  } else {
    save(scan, out, end_turn, add => {
      summary =
        streamed.recolor((at, edit into) => scan.file.read_at(at, edit into), shapes, engine, add)
      if summary.tally.changed == 0 { fail Unchanged {} }
    }) catch Unchanged(_) {}
  }

  if summary.tally.changed == 0 { save_copy(scan, out, end_turn) }
  summary
}

fn save_copy(scan: OpenScan, out: Path, end_turn: fn()) {
  claim if succeeds {
    io.File.read_with(at: 0, max_bytes: system.no_limit) returned _
  }

  save(scan, out, end_turn, add => scan.file.read_with(add))
}

fn save<E>(
  scan: OpenScan,
  out: Path,
  end_turn: fn(),
  fill: fn(fn([u8]) fails io.Error) fails E | io.Error,
) {
  io.save_with(out, add => {
    fill(add)
    scan.fail_if_changed()
    end_turn()
  })
}

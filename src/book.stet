// Writes a book's new pages on all cores. When a page has only the disk left to wait for, its
// thread hands the core over to a new one.
import cores
import io
import ./engine { Engine }
import ./page { Summary }
import ./recipe { PageBox }
import ./scans { OpenScan, likely_size, read_scan }
import ./streamed

pub data Folders { scans: Path, out: Path }
pub data Book { folders: Folders, names: List<Text>, boxes: List<PageBox> }
pub type Outcome = written(Summary) | failed(reason: Text)

// With this many threads for each core, it's the disk that's holding things up.
const threads_per_core = 3

// A thread takes pages until it has handed this over.
unique type Turn { is_handed_over: Bool = false }

locked port Workers = cores.Crew<Turn>
locked port Pages = Pile { take_next, record, sorted_outcomes }

type Pile { waiting: List<Text>, outcomes: List<(Text, Outcome)> = [] }

fn Pile.take_next(edit self) -> Text? { @waiting.pop() }

fn Pile.record(edit self, take name: Text, take outcome: Outcome) {
  @outcomes.push((name, outcome))
}

fn Pile.sorted_outcomes(self) -> List<(Text, Outcome)> {
  @outcomes.sorted_by(((name, _)) => name[..])
}

// Returns what became of each page, sorted by name.
pub fn Book.write(self, engine: Engine) -> List<(Text, Outcome)> {
  // The largest is taken first, so that a spread doesn't run on alone at the end.
  waiting =
    @names.map(name => (likely_size(@folders.scans, name), name)).sorted().map(pair => pair.1)
  max_threads = min(threads_per_core * cores.count(), cores.most_threads)
  with Pages = Pile { waiting }, Workers = cores.Crew<Turn>.new(max_threads) {
    cores.with_threads(
      Workers,
      () => {
        for _ in 1..min(cores.count(), @names.size) { _ = Workers.start(Turn {}) }
        @work(Turn {}, engine)
      },
      turn => @work(turn, engine),
    )

    Pages.sorted_outcomes()
  }
}

fn Book.work(self, take turn: Turn, engine: Engine) {
  while not turn.is_handed_over and Pages.take_next() is some(name) {
    outcome = Outcome.written(@write_page(name, engine, edit turn)) catch e {
      Outcome.failed("{e}")
    }

    Pages.record(name, outcome)
  }
}

fn Book.write_page(self, name: Str, engine: Engine, edit turn: Turn) -> Summary {
  boxes = @boxes.filter(box => box.page == name)
  out: Path = "{@folders.out}/{name}"
  stream_page(OpenScan(@folders.scans, name), out, boxes, engine, edit turn) catch e {
    // After a failed sync, even a save that succeeds may not last.
    if e is io.Error(error) and error.reason is not :changed { fail error }

    // Reading a scan whole takes any kind of PNG, and is what explains a damaged one.
    (file, summary) = page.recolor(read_scan(@folders.scans, name), boxes, engine)
    io.save(out, file)
    summary
  }
}

// This abandons a save, so that an exact copy of the scan can be saved instead.
type Unchanged {}

fn stream_page(
  scan: OpenScan,
  out: Path,
  boxes: [PageBox],
  engine: Engine,
  edit turn: Turn,
) -> Summary {
  var summary = Summary { changed_count: 0, missed: [] }
  if boxes.is_empty() {
    summary = streamed.survey((at, edit into) => scan.file.read_at(at, edit into), engine)
  } else {
    save(scan, out, edit turn, add => {
      summary =
        streamed.recolor((at, edit into) => scan.file.read_at(at, edit into), boxes, engine, add)
      if summary.changed_count == 0 { fail Unchanged {} }
    }) catch Unchanged(_) {}
  }

  if summary.changed_count == 0 { save(scan, out, edit turn, add => scan.file.read_with(add)) }
  summary
}

fn save<E>(
  scan: OpenScan,
  out: Path,
  edit turn: Turn,
  fill: fn(fn([u8]) fails io.Error) fails E | io.Error,
) {
  io.save_with(out, add => {
    fill(add)
    scan.fail_if_changed()
    turn.is_handed_over = Workers.start(Turn {})
  })
}

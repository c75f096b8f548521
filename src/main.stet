// recolor [--marks FOLDER] RECIPE SCANS OUT
import cli
import cores
import io
import printf
import system
import ./book { Book, Folders, Outcome }
import ./color { Color }
import ./dabs { Excerpt }
import ./engine { Engine, Version }
import ./fallback { try_bands }
import ./idle_dabs
import ./marks { Marks }
import ./picture { Picture }
import ./plan { Palette, Plan }
import ./png/png
import ./png/problem { Problem }
import ./recipe as recipes { Recipe, Spot }
import ./scans { OpenScan, is_subfolder, read_scan }
import ./streamed

// Files are only ever saved whole, and only once OUT is known not to be SCANS.
claim never uses files except [files.read, io.make_folders, io.save, io.save_with]
claim before io.save(_, _, _) { io.is_same_file returned false }
claim before io.save_with(_, _, _) { io.is_same_file returned false }

// Changes one painted color in the PNG pages of the folder SCANS, and writes them to the folder
// OUT. RECIPE is a text file with lines like these:
//
//   old page-1.png 240 230                 a dab of the old color, at X Y on a page
//   new #e8b820                            the new color
//   protect #c84650                        a color to leave alone
//   box page-1.png 170 150 140 160         where to recolor: X Y WIDTH HEIGHT
//   oval page-1.png 170 150 140 160        the oval that fills such a box
//   outline page-1.png 10,10 90,10 50,80   a shape with these corners
//   spare box * 0 0 40 40                  a shape to leave alone, where * is each page
//   swap                                   also turn the new color into the old
data Options {
  recipe: cli.File,
  scans: cli.File,
  out: cli.File,
  plain: Bool,       // use the plain integer version, which makes the same pages more slowly
  marks: cli.File?,  // also copy each page to FOLDER, with a frame around each missed patch
}

Options is cli.Cli {
  recipe as "RECIPE", scans as "SCANS", out as "OUT", marks as "--marks FOLDER"
}

const some_pages_failed = 1
const could_not_start = 2

type Refusal { message: Text }

Refusal is Shown {
  fn text(self) -> Text { @message }
}

fn main() -> u8 {
  options = cli.read<Options>("recolor") catch e { return cli.report(e) }
  folders = Folders { scans: options.scans.path(), out: options.out.path() }
  version: Version = if options.plain { :plain } else { :simd }
  recolor_book(options.recipe.path(), folders, options.marks?.path(), version) catch e {
    warn("{e}")
    could_not_start
  }
}

// Returns the exit code.
fn recolor_book(recipe_file: Path, folders: Folders, marks_folder: Path?, version: Version) -> u8 {
  claim before Book.write(_, _) { io.is_same_file(folders.scans, folders.out) returned false }

  // The pages get the recipe's shapes, and a plan that's made from its colors.
  claim before Book.write(written, used) {
    written.folders == folders and any recipes.parse(_) returned recipe {
      written.shapes == recipe.shapes and any pick_palette(asked, _) returned palette {
        asked == recipe and used.plan.follows(palette)
      }
    }
  }

  // The marked copies are of those pages, and go in a folder that's neither SCANS nor OUT.
  claim if marks_folder is none { Marks.write never called }
  claim before Marks.write(marking, marked) {
    marking.out == folders.out
      and marks_folder == some(marking.folder)
      and io.is_same_file(folders.scans, marking.folder) returned false
      and io.is_same_file(folders.out, marking.folder) returned false
      and (any recipes.parse(_) returned recipe { marking.speck_size == recipe.speck_size })
      and any Book.write(_, _) returned written { marked == written }
  }

  recipe = recipes.parse(io.read_text(recipe_file))
  names = list_pages(folders.scans)
  recipe.check_pages(names)
  palette = pick_palette(recipe, folders.scans)
  idle_dabs.refuse_conflicts(recipe, palette)
  engine = Engine(version, Plan(palette))

  make_out_folder(folders)
  if marks_folder is some(folder) { make_marks_folder(folder, folders, names) }
  outcomes = Book { folders, names, shapes: recipe.shapes }.write(engine)
  unmarked = match marks_folder {
    some(folder) =>
      Marks { out: folders.out, folder, speck_size: recipe.speck_size }.write(outcomes)
    none => []
  }

  // Printing comes last, so that a closed pipe can't end the run with pages still to write.
  for warning in idle_dabs.warnings(recipe, palette, engine.plan) { warn("{warning}") }
  print_palette(palette)
  for (name, outcome) in outcomes { print_outcome(name, outcome, recipe.speck_size) }
  for page in unmarked { warn("couldn't mark {page.name}: {page.reason}") }
  has_failed = outcomes.any(((_, outcome)) => outcome is :failed(_))
  if has_failed or not unmarked.is_empty() { some_pages_failed } else { 0 }
}

fn list_pages(scans: Path) -> List<Text> {
  var names = List<Text>()
  for name in io.list_names(scans) {
    if name.starts_with(".") or is_subfolder(scans, name) { continue }
    match name.lower_ascii().cut_last('.').1 {
      some("png") => names.push(name)
      some("jpg" | "jpeg" | "tif" | "tiff") => warn("skipped {name}: only PNG scans can be read")
      else => {}
    }
  }

  if names.is_empty() { fail Refusal { message: "there are no PNG pages in SCANS" } }
  names
}

fn make_out_folder(folders: Folders) {
  // It's made first, since a path such as new/../scans leads nowhere until then.
  io.make_folders(folders.out)
  if io.is_same_file(folders.scans, folders.out) {
    fail Refusal { message: "OUT has to be another folder than SCANS, or the scans would be lost" }
  }
}

fn make_marks_folder(folder: Path, folders: Folders, names: [Text]) {
  for name in names {
    page: Path = "{folders.out}/{name}"
    if io.stat_no_follow(page) is none and io.is_within(folder, page) {
      fail Refusal { message: "--marks needs a folder that won't take the place of the new {name}" }
    }
  }

  io.make_folders(folder)
  if io.is_same_file(folders.scans, folder) {
    fail Refusal { message: "--marks needs another folder than SCANS, or the scans would be lost" }
  }

  if io.is_same_file(folders.out, folder) {
    fail Refusal {
      message: "--marks needs another folder than OUT, or the new pages would be lost",
    }
  }

  try_saving_in(folder) catch e {
    fail Refusal { message: "--marks can't write in its folder: {io.error(folder, e.reason)}" }
  }
}

type Abandoned {}

// A save that's abandoned leaves nothing behind.
fn try_saving_in(folder: Path) {
  io.save_with("{folder}/.recolor-trial", _ => fail Abandoned {}) catch Abandoned(_) {}
}

fn pick_palette(recipe: Recipe, scans: Path) -> Palette {
  excerpts = Map.of_pairs(cores.map(recipe.spots_by_page().entry_list(), entry => {
    (entry.key, try_bands(:pick_dabs, () => stream_excerpt(scans, entry.key, entry.value)))
  }))

  dabs.palette_of(recipe, (name, spots) => match excerpts.get(name) {
    some(some(excerpt)) => excerpt
    else => Excerpt.of(read_for_dabs(scans, name), spots)
  })
}

fn stream_excerpt(scans: Path, name: Str, spots: [Spot]) -> Excerpt {
  scan = OpenScan(scans, name)
  excerpt = streamed.excerpt((at, edit into) => scan.file.read_at(at, edit into), spots)
  scan.fail_if_changed()
  excerpt
}

fn read_for_dabs(scans: Path, name: Str) -> Picture {
  scan = png.decode(read_scan(scans, name)) catch Problem(problem) {
    fail Refusal { message: "can't take a dab from {name}: {problem}" }
  }

  scan.picture
}

// This lets the author see if a dab missed its paint.
fn print_palette(palette: Palette) {
  print_colors("old", palette.old_dabs)
  print_colors("new", palette.new_dabs)
  print_colors("protected", palette.protected)
}

fn print_colors(label: Str, colors: [Color]) {
  if not colors.is_empty() {
    Console.print("{label}: {colors.map(color => "{color}").join(" ")}")
  }
}

fn print_outcome(name: Str, outcome: Outcome, speck_size: Size) {
  match outcome {
    :written(summary) => for line in summary.report(name, speck_size) {
      Console.print(printf.replace_control_chars(line))
    }
    :failed(reason) => warn("couldn't finish {name}: {reason}")
  }
}

fn warn(message: Str) { Log.line("recolor: {system.unquoted_line(message)}") }

// recolor [--marks FOLDER] RECIPE SCANS OUT
import cli
import io
import ./book { Book }
import ./dab_pages { pick_palette }
import ./engine { Engine, Version }
import ./folders { Folders }
import ./idle_dabs
import ./marks { Marks }
import ./messages { warn }
import ./plan { Plan }
import ./recipe as recipes
import ./report { print_report }
import ./scans { list_pages }

// Files are only ever saved whole, and only once OUT is known not to be SCANS.
claim never uses files except [files.read, io.make_folders, io.save, io.save_with]
claim before io.save(_, _, _) { io.is_same_file returned false }
claim before io.save_with(_, _, _) { io.is_same_file returned false }

// Changes one painted color in the PNG pages of the folder SCANS, and writes them to the folder
// OUT. RECIPE is a text file with lines like these:
//
//   old page-1.png 240 230                 a dab of the old color, at X Y on a page
//   new #e8b820                            the new color
//   protect #c84650                        a color to leave alone
//   box page-1.png 170 150 140 160         where to recolor: X Y WIDTH HEIGHT
//   oval page-1.png 170 150 140 160        the oval that fills such a box
//   outline page-1.png 10,10 90,10 50,80   a shape with these corners
//   spare box * 0 0 40 40                  a shape to leave alone, where * is each page
//   swap                                   also turn the new color into the old
data Options {
  recipe: cli.File,
  scans: cli.File,
  out: cli.File,
  plain: Bool,       // use the plain integer version, which makes the same pages more slowly
  marks: cli.File?,  // also copy each page to FOLDER, with a frame around each missed patch
}

Options is cli.Cli {
  recipe as "RECIPE", scans as "SCANS", out as "OUT", marks as "--marks FOLDER"
}

const some_pages_failed = 1
const could_not_start = 2

pub fn main() -> u8 {
  options = cli.read<Options>("recolor") catch e { return cli.report(e) }
  folders = Folders { scans: options.scans.path(), out: options.out.path() }
  version: Version = if options.plain { :plain } else { :simd }
  recolor_book(options.recipe.path(), folders, options.marks?.path(), version) catch e {
    warn("{e}")
    could_not_start
  }
}

// Returns the exit code.
fn recolor_book(recipe_file: Path, folders: Folders, marks_folder: Path?, version: Version) -> u8 {
  claim before Book.write(_, _) { io.is_same_file(folders.scans, folders.out) returned false }

  // The pages get the recipe's shapes, and a plan that's made from its colors.
  claim before Book.write(written, used) {
    written.folders == folders and any recipes.parse(_) returned recipe {
      written.shapes == recipe.shapes and any pick_palette(asked, _) returned palette {
        asked == recipe and used.plan.follows(palette)
      }
    }
  }

  // The marked copies are of those pages, and go in a folder that's neither SCANS nor OUT.
  claim if marks_folder is none { Marks.write never called }
  claim before Marks.write(marking, marked) {
    marking.out == folders.out
      and marks_folder == some(marking.folder)
      and io.is_same_file(folders.scans, marking.folder) returned false
      and io.is_same_file(folders.out, marking.folder) returned false
      and (any recipes.parse(_) returned recipe { marking.speck_size == recipe.speck_size })
      and any Book.write(_, _) returned written { marked == written }
  }

  recipe = recipes.parse(io.read_text(recipe_file))
  names = list_pages(folders.scans)
  recipe.check_pages(names)
  palette = pick_palette(recipe, folders.scans)
  idle_dabs.refuse_conflicts(recipe, palette)
  engine = Engine(version, Plan(palette))

  folders.make_out()
  if marks_folder is some(folder) { folders.make_for_marks(folder, names) }
  outcomes = Book { folders, names, shapes: recipe.shapes }.write(engine)
  unmarked = match marks_folder {
    some(folder) =>
      Marks { out: folders.out, folder, speck_size: recipe.speck_size }.write(outcomes)
    none => []
  }

  // Printing comes last, so that a closed pipe can't end the run with pages still to write.
  for warning in idle_dabs.warnings(recipe, palette, engine.plan) { warn("{warning}") }
  print_report(palette, outcomes, unmarked, recipe.speck_size)
  has_failed = outcomes.any(((_, outcome)) => outcome is :failed(_))
  if has_failed or not unmarked.is_empty() { some_pages_failed } else { 0 }
}

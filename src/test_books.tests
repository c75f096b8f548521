// Runs the real main on a simulated machine.
import server/scenarios { CommandResult, read_file_bytes }
import ./main
import ./picture { Picture }
import ./png/files { png_of }
import ./png/png
import ./test_colors { drawn }

pub const red_to_gold = "old #c0302a\nnew gold\n"
pub const no_picture: List<u8> = copy "not a picture\n".bytes

// Each has a file's path and its bytes.
pub type Scans = List<(Text, List<u8>)>

pub const usual_scans: Scans = [
  ("scans/a.png", png_of(drawn(["rrr#by..rr"]))),
  ("scans/b.PNG", png_of(drawn(["..r"]))),
]

// Sets up a machine that has these scans, and a file named recipe.
pub fn with_book(recipe: Str, scans: Scans, scene: fn()) {
  var files: List<(Str, [u8])> = [("recipe", recipe)]
  for (path, bytes) in scans { files.push((path, bytes)) }
  scenarios.run(main.main, autostart: false, files: files, scene)
}

pub fn picture_at(path: Str) -> Picture? {
  png.decode(try read_file_bytes(path)).picture catch _ { none }
}

pub fn refused(message: Str) -> CommandResult {
  CommandResult { exit_code: 2, stderr: "recolor: {message}\n" }
}

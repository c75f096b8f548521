// Prints what became of a book.
import printf
import ./book { Outcome }
import ./color { Color }
import ./marks { Unmarked }
import ./messages { warn }
import ./plan { Palette }

pub fn print_report(
  palette: Palette,
  outcomes: [(Text, Outcome)],
  unmarked: [Unmarked],
  speck_size: Size,
) {
  print_palette(palette)
  for (name, outcome) in outcomes { print_outcome(name, outcome, speck_size) }
  for page in unmarked { warn("couldn't mark {page.name}: {page.reason}") }
}

// This lets the author see if a dab missed its paint.
fn print_palette(palette: Palette) {
  print_colors("old", palette.old_dabs)
  print_colors("new", palette.new_dabs)
  print_colors("protected", palette.protected)
}

fn print_colors(label: Str, colors: [Color]) {
  if not colors.is_empty() {
    Console.print("{label}: {colors.map(color => "{color}").join(" ")}")
  }
}

fn print_outcome(name: Str, outcome: Outcome, speck_size: Size) {
  match outcome {
    :written(summary) => for line in summary.report(name, speck_size) {
      Console.print(printf.replace_control_chars(line))
    }
    :failed(reason) => warn("couldn't finish {name}: {reason}")
  }
}

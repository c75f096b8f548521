import server/scenarios { CommandResult, run_command, write_file }
import ./picture { Picture }
import ./png/files { png_of }
import ./test_books { no_picture, picture_at, refused, usual_scans, with_book }
import ./test_colors { drawn }

const also_protected = "is also protected, so this dab can't change anything"
const on_both_sides = "is dabbed for both sides of the swap"

fn idle_warning(line_number: Int) -> Text {
  "recolor: recipe line {line_number}: this dab changes nothing\n"
}

type Stripe = Int where 0 <= it <= 4
type Role = old_dab | new_dab | protected
type DabLine { role: Role, stripe: Stripe, is_picked: Bool = false }

const stripes = drawn(["rrrrryyyyybbbbb#####....."])

fn DabLine.color_in(self, page: Picture) -> Color { Color.of_pixel(page.rows[0][5 * @stripe]) }

fn DabLine.written(self) -> Text {
  dab = if @is_picked { "a.png {5 * @stripe + 2} 0" } else { "{@color_in(stripes)}" }
  "{["old", "new", "protect"][Int(@role)]} {dab}\n"
}

test "a dab that's protected, or on both sides of a swap, is refused" with scenarios {
  (recipe, message) = each(
    ("old #c0302a\nprotect #c0302a\nnew gold", "1: #c0302a {also_protected}"),
    ("protect darkred\nold #c0302a\nold #8b0000\nnew gold", "3: #8b0000 {also_protected}"),
    ("swap\nnew #e8b820\nnew #601b1c\nold #c0302a\nold #601b1c", "3: #601b1c {on_both_sides}"),
    ("old #c0302a\nnew gold\nprotect #ffd700\nswap", "2: #ffd700 {also_protected}"),
  )

  with_book(recipe, usual_scans, () => {
    expect run_command("recipe scans out") == refused("recipe line {message}")
    expect run_command("recipe out scans") == refused("\"out\": no such file or folder")
  })
}

test "a dab that changes nothing but isn't contradicted is warned of, and the run goes on"
    with scenarios {
  (recipe, stdout, warnings) = each(
    (
      "old #c0302a\n// the next dab missed the coat\nold #2850b4\nnew #e8b820",
      "old: #c0302a #2850b4\nnew: #e8b820\n",
      idle_warning(3),
    ),
    (
      "old #2f4f3f\nold #202020\nnew #e8b820",
      "old: #2f4f3f #202020\nnew: #e8b820\n",
      idle_warning(2),
    ),
    (
      "old #c0302a\nnew gold\nprotect #ffd700",
      "old: #c0302a\nnew: #ffd700\nprotected: #ffd700\n",
      "",
    ),
    (
      "old #c0302a\nprotect #c0302b\nnew gold",
      "old: #c0302a\nnew: #ffd700\nprotected: #c0302b\n",
      "",
    ),
    // The rest give a muted paint a gray dab.
    (
      "old #c8c0e0\nold #c8c8c8\nnew #1c2860",
      "old: #c8c0e0 #c8c8c8\nnew: #1c2860\n",
      idle_warning(2),
    ),
    (
      "old #8a9a7e\nold #68745f\nold #8c8c8c\nnew #c0302a",
      "old: #8a9a7e #68745f #8c8c8c\nnew: #c0302a\n",
      idle_warning(3),
    ),
    (
      "tolerance 44\nold #2f4f3f\nold #404040\nnew #e8b820",
      "old: #2f4f3f #404040\nnew: #e8b820\n",
      idle_warning(3),
    ),
    (
      "old #a0a08f\nold #909090\nnew #c0302a",
      "old: #a0a08f #909090\nnew: #c0302a\n",
      idle_warning(2),
    ),
    (
      "old #c0302a\nnew #c8c0e0\nnew #c8c8c8\nswap",
      "old: #c0302a\nnew: #c8c0e0 #c8c8c8\n",
      idle_warning(3),
    ),
  )

  with_book(recipe, usual_scans, () => {
    write_file("damaged/p.png", no_picture)
    stderr = warnings + "recolor: couldn't finish p.png: it isn't a PNG file\n"
    expect run_command("recipe damaged out" + each("", " --plain"))
      == CommandResult { exit_code: 1, stdout, stderr }
  })
}

test "every dab is refused, warned of, or changed on the page" (
  others: [DabLine?; 3],
  ends: (Stripe, Stripe),
  may_swap: Bool,
) with scenarios {
  var lines = others.filter_map(line => line)
  lines.extend([
    DabLine { role: :old_dab, stripe: ends.0 },
    DabLine { role: :new_dab, stripe: ends.1 },
  ])
  is_swap = may_swap or lines.count(line => line.role is :new_dab) > 1
  ending = if is_swap { "box a.png 0 0 25 1\nswap" } else { "box a.png 0 0 25 1" }
  with_book(lines.map(line => line.written()).join("") + ending, usual_scans, () => {
    write_file("scans/a.png", png_of(stripes))
    run = run_command("recipe scans out")
    counted = lines.filter(line => is_swap or line.role is not :new_dab)
    var warnings = ""
    for i, line in lines {
      if line.role is :protected or not counted.has(line) { continue }
      if counted.any(other => other.stripe == line.stripe and other.role != line.role) {
        expect run.exit_code == 2 and run.stdout == "" and picture_at("out/a.png") is none
        expect run.stderr.starts_with("recolor: recipe line {i + 1}: {line.color_in(stripes)} is ")
        return
      }

      if picture_at("out/a.png") is some(page) and line.color_in(page) == line.color_in(stripes) {
        warnings += idle_warning(i + 1)
      }
    }

    expect (run.exit_code, run.stderr) == (0, warnings)
  })
}

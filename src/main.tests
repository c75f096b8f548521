// These tests run the real main on a simulated machine.
import codec
import sim
import server/scenarios {
  CommandResult, check_all_or_nothing, check_concurrent, read_file_bytes, run_command,
  start_command, write_file,
}
import ./color { Color }
import ./picture { Picture }
import ./png/files { Parts, png_of }
import ./png/png
import ./test_colors { drawn, hex, red, white }

const usual_recipe = "old a.png 0 0\nnew #e8b820\nbox a.png 0 0 6 1\nspeck 0\n"

const red_to_gold = "old #c0302a\nnew gold\n"
const no_picture: List<u8> = copy "not a picture\n".bytes

// Each has a file's path and its bytes.
type Scans = List<(Text, List<u8>)>

const usual_scans: Scans = [
  ("scans/a.png", png_of(drawn(["rrr#by..rr"]))),
  ("scans/b.PNG", png_of(drawn(["..r"]))),
]

// Sets up a machine that has these scans, and a file named recipe.
fn with_book(recipe: Str, scans: Scans, scene: fn()) {
  var files: List<(Str, [u8])> = [("recipe", recipe)]
  for (path, bytes) in scans { files.push((path, bytes)) }
  scenarios.run(main, autostart: false, files: files, scene)
}

fn picture_at(path: Str) -> Picture? {
  png.decode(try read_file_bytes(path)).picture catch _ { none }
}

test "recolors a book, and points out what the boxes missed" with scenarios {
  with_book(usual_recipe, usual_scans, () => {
    expect run_command("recipe scans out" + each("", " --plain")) == CommandResult {
      stdout: """
        old: #c0302a
        new: #e8b820
        a.png: 3 pixels changed
          box a.png 8 0 2 1  // missed? 2 similar pixels
        b.PNG: 0 pixels changed
          box b.PNG 0 0 3 1  // missed? 1 similar pixel

        """,
    }

    expect picture_at("out/a.png") == drawn(["yyy#by..rr"])
    expect picture_at("scans/a.png") == drawn(["rrr#by..rr"])
    expect read_file_bytes("out/b.PNG") == read_file_bytes("scans/b.PNG")
  })
}

test "a second run of a swap starts from the scans again" with scenarios {
  with_book(usual_recipe + "swap", usual_scans, () => {
    for _ in 0..2 {
      expect run_command("recipe scans out").exit_code == 0
      expect picture_at("out/a.png") == drawn(["yyy#br..rr"])
    }
  })
}

test "a protected color reaches the pages" with scenarios {
  with_book("old #c83028\nnew gold\nprotect a.png 0 0\nbox a.png 0 0 9 9", usual_scans, () => {
    expect run_command("recipe scans out").stdout.contains("protected: #c0302a\n")
    expect read_file_bytes("out/a.png") == read_file_bytes("scans/a.png")
  })
}

test "a missed patch that's all dabbed shadow is pointed out" with scenarios {
  with_book("old #c0302a\nold #3c100e\nnew #e8b820", usual_scans, () => {
    rows = List.filled(8, List.filled(24, Color(60, 16, 14).pixel()))
    write_file("scans/a.png", png_of(Picture { width: 24, rows }))
    report = run_command("recipe scans out" + each("", " --plain")).stdout
    expect report.lines().has("  box a.png 0 0 24 8  // missed? 192 similar pixels")
  })
}

test "the sky and a gray aren't pointed out as a muted coat's missed patch" with scenarios {
  with_book("old #c8c0e0\nnew #1c2860", usual_scans, () => {
    rows = List.filled(8, List.filled_by(16, x => [hex(0xc0d0e0), hex(0xc8c8c8)][x / 8].pixel()))
    write_file("sky/p.png", png_of(Picture { width: 16, rows }))
    expect run_command("recipe sky out" + each("", " --plain"))
      == CommandResult { stdout: "old: #c8c0e0\nnew: #1c2860\np.png: 0 pixels changed\n" }
  })
}

fn refused(message: Str) -> CommandResult {
  CommandResult { exit_code: 2, stderr: "recolor: {message}\n" }
}

test "won't write over the scans" with scenarios {
  with_book(usual_recipe, usual_scans, () => {
    expect run_command("recipe scans {each("scans", "./scans/")}")
      == refused("OUT has to be another folder than SCANS, or the scans would be lost")
  })
}

test "nothing is written if the run can't start" with scenarios {
  with_book(usual_recipe + each("box c.png 0 0 1 1", "old c.png 0 0"), usual_scans, () => {
    expect run_command("recipe scans out") == refused("recipe line 5: there's no page named c.png")
    expect run_command("recipe . out") == refused("there are no PNG pages in SCANS")
    expect run_command("lost scans out") == refused("\"lost\": no such file or folder")
    expect read_file_bytes("out/a.png") is none
  })
}

test "nothing is written if a dab's page is damaged, or the recipe has no colors" with scenarios {
  with_book(usual_recipe, usual_scans, () => {
    write_file("scans/a.png", "?".repeat(99))
    expect run_command("recipe scans out")
      == refused("can't take a dab from a.png: it isn't a PNG file")
    write_file("recipe", "")
    expect run_command("recipe scans out")
      == refused("recipe: it needs an `old` line and a `new` line")
    expect run_command("recipe scans").exit_code == 2
    expect read_file_bytes("out/b.PNG") is none
  })
}

test "a run that's refused says why, and prints no report" with scenarios {
  (arguments, recipe, reason) = each(
    (
      "recipe scans out",
      "old #c0302a\nnew gold\n\n// her hood\ncolour red\n",
      "recipe line 5: `colour` isn't one of",
    ),
    (
      "recipe scans out",
      "old #c0302a\nnew gold\nnew navy\n",
      "only a swap can have more than one `new` line",
    ),
    (
      "recipe scans out",
      "old #c0302a\nnew gold\ntolerance 45\ntolerance 11\n",
      "recipe line 3: `tolerance` takes a number from 1 to 44",
    ),
    (
      "recipe scans out",
      "old p.png 2 2\nnew gold\n",
      "can't take a dab from p.png: it isn't a PNG file",
    ),
    ("recipe scans ./scans/", "old #c0302a\nnew gold\n", "the scans would be lost"),
    ("--marks ./out/ recipe scans out", "old #c0302a\nnew gold\n", "the new pages would be lost"),
  )

  with_book(recipe, [("scans/p.png", no_picture)], () => {
    run = run_command(arguments)
    expect run.exit_code == 2 and run.stdout == "" and run.stderr.contains(reason)
  })
}

test "a recipe and scans from Windows are read, and a JPEG is skipped" with scenarios {
  recipe = "\u{feff}old darkred\r\nnew rgb(1 2 3)\r\nprotect #000\r\n"
  with_book(recipe, [("scans/p.PNG", no_picture), ("scans/cover.JPG", no_picture)], () => {
    run = run_command("recipe scans out")
    expect (run.exit_code, run.stdout) == (1, "old: #8b0000\nnew: #010203\nprotected: #000000\n")
    expect run.stderr.contains("skipped cover.JPG")
  })
}

test "a hidden file, a subfolder and a TIFF make no book" with scenarios {
  with_book(red_to_gold, [], () => {
    for name in [".p.png", "drafts.png/p.png", "p.tif"] { write_file("scans/{name}", no_picture) }
    run = run_command("recipe scans out")
    expect run.exit_code == 2 and run.stdout == ""
    expect run.stderr.contains("there are no PNG pages in SCANS")
  })
}

const also_protected = "is also protected, so this dab can't change anything"
const on_both_sides = "is dabbed for both sides of the swap"

test "a dab that's protected, or on both sides of a swap, is refused" with scenarios {
  (recipe, message) = each(
    ("old #c0302a\nprotect #c0302a\nnew gold", "1: #c0302a {also_protected}"),
    ("protect darkred\nold #c0302a\nold #8b0000\nnew gold", "3: #8b0000 {also_protected}"),
    ("swap\nnew #e8b820\nnew #601b1c\nold #c0302a\nold #601b1c", "3: #601b1c {on_both_sides}"),
    ("old #c0302a\nnew gold\nprotect #ffd700\nswap", "2: #ffd700 {also_protected}"),
  )

  with_book(recipe, usual_scans, () => {
    expect run_command("recipe scans out") == refused("recipe line {message}")
    expect run_command("recipe out scans") == refused("\"out\": no such file or folder")
  })
}

fn idle_warning(line_number: Int) -> Text {
  "recolor: recipe line {line_number}: this dab changes nothing\n"
}

test "a dab that changes nothing but isn't contradicted is warned of, and the run goes on"
    with scenarios {
  (recipe, stdout, warnings) = each(
    (
      "old #c0302a\n// the next dab missed the coat\nold #2850b4\nnew #e8b820",
      "old: #c0302a #2850b4\nnew: #e8b820\n",
      idle_warning(3),
    ),
    (
      "old #2f4f3f\nold #202020\nnew #e8b820",
      "old: #2f4f3f #202020\nnew: #e8b820\n",
      idle_warning(2),
    ),
    (
      "old #c0302a\nnew gold\nprotect #ffd700",
      "old: #c0302a\nnew: #ffd700\nprotected: #ffd700\n",
      "",
    ),
    (
      "old #c0302a\nprotect #c0302b\nnew gold",
      "old: #c0302a\nnew: #ffd700\nprotected: #c0302b\n",
      "",
    ),
    // The rest give a muted paint a gray dab.
    (
      "old #c8c0e0\nold #c8c8c8\nnew #1c2860",
      "old: #c8c0e0 #c8c8c8\nnew: #1c2860\n",
      idle_warning(2),
    ),
    (
      "old #8a9a7e\nold #68745f\nold #8c8c8c\nnew #c0302a",
      "old: #8a9a7e #68745f #8c8c8c\nnew: #c0302a\n",
      idle_warning(3),
    ),
    (
      "tolerance 44\nold #2f4f3f\nold #404040\nnew #e8b820",
      "old: #2f4f3f #404040\nnew: #e8b820\n",
      idle_warning(3),
    ),
    (
      "old #a0a08f\nold #909090\nnew #c0302a",
      "old: #a0a08f #909090\nnew: #c0302a\n",
      idle_warning(2),
    ),
    (
      "old #c0302a\nnew #c8c0e0\nnew #c8c8c8\nswap",
      "old: #c0302a\nnew: #c8c0e0 #c8c8c8\n",
      idle_warning(3),
    ),
  )

  with_book(recipe, usual_scans, () => {
    write_file("damaged/p.png", no_picture)
    stderr = warnings + "recolor: couldn't finish p.png: it isn't a PNG file\n"
    expect run_command("recipe damaged out" + each("", " --plain"))
      == CommandResult { exit_code: 1, stdout, stderr }
  })
}

type Stripe = Int where 0 <= it <= 4
type Role = old_dab | new_dab | protected
type DabLine { role: Role, stripe: Stripe, is_picked: Bool = false }

const stripes = drawn(["rrrrryyyyybbbbb#####....."])

fn DabLine.color_in(self, page: Picture) -> Color { Color.of_pixel(page.rows[0][5 * @stripe]) }

fn DabLine.written(self) -> Text {
  dab = if @is_picked { "a.png {5 * @stripe + 2} 0" } else { "{@color_in(stripes)}" }
  "{["old", "new", "protect"][Int(@role)]} {dab}\n"
}

test "every dab is refused, warned of, or changed on the page" (
  others: [DabLine?; 3],
  ends: (Stripe, Stripe),
  may_swap: Bool,
) with scenarios {
  var lines = others.filter_map(line => line)
  lines.extend([
    DabLine { role: :old_dab, stripe: ends.0 },
    DabLine { role: :new_dab, stripe: ends.1 },
  ])
  is_swap = may_swap or lines.count(line => line.role is :new_dab) > 1
  ending = if is_swap { "box a.png 0 0 25 1\nswap" } else { "box a.png 0 0 25 1" }
  with_book(lines.map(line => line.written()).join("") + ending, usual_scans, () => {
    write_file("scans/a.png", png_of(stripes))
    run = run_command("recipe scans out")
    counted = lines.filter(line => is_swap or line.role is not :new_dab)
    var warnings = ""
    for i, line in lines {
      if line.role is :protected or not counted.has(line) { continue }
      if counted.any(other => other.stripe == line.stripe and other.role != line.role) {
        expect run.exit_code == 2 and run.stdout == "" and picture_at("out/a.png") is none
        expect run.stderr.starts_with("recolor: recipe line {i + 1}: {line.color_in(stripes)} is ")
        return
      }

      if picture_at("out/a.png") is some(page) and line.color_in(page) == line.color_in(stripes) {
        warnings += idle_warning(i + 1)
      }
    }

    expect (run.exit_code, run.stderr) == (0, warnings)
  })
}

test "a page that fails keeps its earlier copy" with scenarios {
  with_book(usual_recipe + "box a.png 10 0 1 1", usual_scans, () => {
    write_file("out/a.png", png_of(drawn(["b"])))
    expect run_command("recipe scans out").exit_code == 1
    expect picture_at("out/a.png") == drawn(["b"])
  })
}

test "a page that can't be read is named, and the others are still done" with scenarios {
  with_book(usual_recipe, usual_scans, () => {
    for name in ["0.png", "._a.png", "cover.JPG", "notes.txt"] { write_file("scans/{name}", "?") }
    run = run_command("recipe scans out")
    expect run.exit_code == 1
    expect run.stderr.lines() == [
      "recolor: skipped cover.JPG: only PNG scans can be read",
      "recolor: couldn't finish 0.png: it isn't a PNG file",
    ]

    expect picture_at("out/a.png") == drawn(["yyy#by..rr"])
    expect read_file_bytes("out/0.png") is none
  })
}

test "a subfolder of SCANS is ignored, whatever it's called" with scenarios {
  with_book(usual_recipe, usual_scans, () => {
    without = run_command("recipe scans out")
    write_file("scans/{each("drafts", "drafts.png", "originals.tif")}/a.png", png_of(drawn(["r"])))
    expect run_command("recipe scans out") == without
  })
}

test "every page is written even if nobody reads the report" with scenarios {
  with_book(usual_recipe, usual_scans, () => {
    process = start_command("recipe scans out")
    process.close_output()
    expect process.wait_for_exit(1m) == 141
    expect picture_at("out/a.png") is not none and picture_at("out/b.PNG") is not none
  })
}

test "with more pages than tasks, each is written, and they're reported in order" with scenarios {
  names = List.filled_by(20, i => "p{i.zero_pad(2)}.png")
  with_book(usual_recipe + names.map(name => "box {name} 0 0 99 1\n").join(""), usual_scans, () => {
    for i, name in names {
      write_file("scans/{name}", png_of(drawn(["r#".repeat(i + 2)])))
    }

    expect run_command("recipe scans out").stdout.lines().last_items(20).join("\n")
      == List.filled_by(20, i => "{names[i]}: {i + 2} pixels changed").join("\n")

    for i, name in names {
      expect picture_at("out/{name}") == drawn(["y#".repeat(i + 2)])
    }
  })
}

test "a scan that can't be read in bands still gives its dab and its page" with scenarios {
  with_book(usual_recipe, usual_scans, () => {
    indexed = Parts {
      width: 2,
      color_type: 3,
      others: [("PLTE", [192, 48, 42])],
      stored: [0, 0, 0],
    }

    write_file("scans/a.png", indexed.file())
    expect run_command("recipe scans out").exit_code == 0
    expect picture_at("out/a.png") == drawn(["yy"])
  })
}

const one_scan: Scans = [("scans/a.png", png_of(drawn(["rrry"])))]

test "whatever fails, a page is written whole or not at all" with scenarios {
  with_book(usual_recipe, one_scan, () => check_all_or_nothing("recipe scans out"))
}

test "two runs at once leave one's page or the other's" with scenarios {
  with_book(usual_recipe, one_scan, () => {
    write_file("swap", usual_recipe + "swap")
    check_concurrent("recipe scans out", "swap scans out")
  })
}

test "a scan that's rewritten during a run gives one version's page and report" with scenarios {
  with_book(usual_recipe, one_scan, () => {
    // A page with no changes is read twice, the second time to copy it.
    (dab, scan, page) = each(("a.png 0 0", "rrry", "yyyy"), ("#c0302a", "bbbb", "bbbb"))
    write_file("scans/a.png", png_of(drawn([scan])))
    write_file("recipe", usual_recipe.replace("old a.png 0 0", "old {dab}"))
    operation = each(1..=60)
    (run, rewrite) = sim.pause_at_file_operation(
      operation,
      1m,
      () => run_command("recipe scans out"),
      _ => write_file("scans/a.png", png_of(drawn(["rrrbbbbbrr"]))),
    )

    if operation == 60 { expect rewrite is none }  // So no operation was left out.
    expect run.exit_code == 0
    is_rewritten = run.stdout.contains("missed? 2 similar pixels")
    expect picture_at("out/a.png") == drawn([if is_rewritten { "yyybbbbbrr" } else { page }])
  })
}

fn red_page(width: Size) -> List<u8> { png_of(drawn(List.filled(8, "r".repeat(width)))) }

const red_scan: Scans = [("scans/p.png", red_page(8))]

// Shapes that are added to this start at line 4.
const no_shapes = red_to_gold + "speck 0\n"

// Runs each version, and returns the report's lines about pages.
fn report_of_run() -> Text {
  run = run_command("recipe scans out" + each("", " --plain"))
  expect (run.exit_code, run.stderr) == (0, "")
  run.stdout.lines()[2..].join("\n")
}

test "an oval leaves its corners, which are pointed out" with scenarios {
  (oval, changed, missed) = each(("0 0 8 8", 52, 12), ("4 4 8 8", 13, 51))
  with_book(no_shapes + "oval p.png {oval}", red_scan, () => {
    expect report_of_run()
      == "p.png: {changed} pixels changed\n  box p.png 0 0 8 8  // missed? {missed} similar pixels"
  })
}

test "an outline takes in the centers on its edge, whichever way it runs" with scenarios {
  with_book(no_shapes + "outline p.png " + each("0,0 8,0 0,8", "0,8 8,0 0,0"), red_scan, () => {
    expect report_of_run()
      == "p.png: 36 pixels changed\n  box p.png 0 0 8 8  // missed? 28 similar pixels"
    expect picture_at("out/p.png") == gold_where((x, y) => x + y <= 7)
  })
}

fn gold_where(is_gold: fn(Int, Int) -> Bool) -> Picture {
  gold = Color(255, 215, 0)
  rows =
    List.filled_by(8, y => List.filled_by(8, x => (if is_gold(x, y) { gold } else { red }).pixel()))
  Picture { width: 8, rows }
}

test "an outline may go around twice, or cross itself" with scenarios {
  (corners, changed) = each(("0,0 8,0 8,8 0,8 0,0 8,0 8,8 0,8", 64), ("0,0 8,8 8,0 0,8", 40))
  with_book(no_shapes + "outline p.png {corners}", red_scan, () => {
    expect report_of_run().lines()[0] == "p.png: {changed} pixels changed"
  })
}

test "`spare` before a reported line dismisses its patch, where a dab can still be picked"
    with scenarios {
  recipe = "old a.png 9 0\nnew #e8b820\nspeck 0\n"
  with_book(recipe, usual_scans, () => {
    listed = run_command("recipe scans out").stdout.lines().filter_map(line => {
      if line.contains("missed?") { "spare{line}\n" } else { none }
    })

    expect listed.size == 2
    write_file("recipe", recipe + listed.join(""))
    expect run_command("recipe scans out") == CommandResult {
      stdout: "old: #c0302a\nnew: #e8b820\na.png: 0 pixels changed\nb.PNG: 0 pixels changed\n",
    }

    expect read_file_bytes("out/a.png") == read_file_bytes("scans/a.png")
  })
}

test "a shape that's off its page fails it at the earliest such line, spared or not"
    with scenarios {
  first = each(
    "spare oval p.png 8 0 4 4",
    "outline p.png 3,12 0,8 9,9",
    "spare outline p.png 9,0 8,4 12,4",
  )
  with_book(no_shapes + first + each("", "\nbox p.png 0 8 1 1"), red_scan, () => {
    write_file("scans/q.png", red_page(16))
    run = run_command("recipe scans out")
    expect run.exit_code == 1
    expect run.stderr
      == "recolor: couldn't finish p.png: recipe line 4: that's outside the page, which is 8 by 8\n"
    expect read_file_bytes("out/p.png") is none and read_file_bytes("out/q.png") == red_page(16)
  })
}

test "a shape may miss its page, if the box around it doesn't" with scenarios {
  with_book(
    no_shapes + each("oval p.png 7 7 20 20", "outline p.png 20,0 20,20 0,20"),
    red_scan,
    () => {
      expect report_of_run().lines()[0] == "p.png: 0 pixels changed"
    },
  )
}

test "a spared place holds in any order of lines, and is counted once" with scenarios {
  (spare, box) = ("spare outline p.png 0,0 8,0 0,8\n", "box p.png 0 0 4 8\n")
  with_book(
    no_shapes + each(spare + box, box + spare, spare + box + spare, box + spare + box),
    red_scan,
    () => {
      expect report_of_run()
        == "p.png: 6 pixels changed, 26 spared\n  box p.png 0 0 8 8  // missed? 22 similar pixels"
      expect picture_at("out/p.png") == gold_where((x, y) => x < 4 and x + y > 7)
    },
  )
}

test "a page whose changes are all spared is copied" with scenarios {
  shapes = each("box * 0 0 8 8\nspare box p.png 0 0 8 8", "box p.png 0 0 8 8\nspare box * 0 0 8 8")
  with_book(no_shapes + shapes, red_scan, () => {
    expect report_of_run() == "p.png: 0 pixels changed, 64 spared"
    expect read_file_bytes("out/p.png") == red_page(8)
  })
}

test "`*` is each page, and fails none that it's off" with scenarios {
  with_book(
    no_shapes + each("box * 8 0 8 8", "outline * 8,0 16,0 16,8 8,8\nspare oval * 0 8 1 1"),
    red_scan,
    () => {
      write_file("scans/q.png", red_page(16))
      expect report_of_run() == """
        p.png: 0 pixels changed
          box p.png 0 0 8 8  // missed? 64 similar pixels
        q.png: 64 pixels changed
          box q.png 0 0 8 8  // missed? 64 similar pixels
        """
    },
  )
}

test "a wrong shape refuses the recipe, as does `*` in a dab" with scenarios {
  (lines, reason) = each(
    ("oval p.png 0 0 8 8\noutline p.png 0,0 8,0", "5: `outline` takes"),
    ("outline p.png 0,0 8,8 8,0 0,8\noutline p.png 0,0 4,2 8,4 4,2", "5: `outline` takes"),
    ("outline p.png 0,0 8,0 0,8\nspare outline p.png 0,0 8,0 8,8 0, 8", "5: `0,` isn't a corner"),
    (
      "oval p.png 0 0 40000 40000\nbox p.png 0 0 99999 99999\noutline p.png 0,0 40001,0 0,8",
      "6: `40001,0` isn't a corner",
    ),
    ("spare box p.png 0 0 4 4\nspare p.png 0 0 4 4", "5: `spare` takes"),
    ("oval * 0 0 8 8\nspare oval q.png 0 0 4 4", "5: there's no page named q.png"),
    ("spare oval * 0 0 1 1\nprotect * 2 2", "5: there's no page named *"),
  )

  with_book(no_shapes + lines, red_scan, () => {
    run = run_command("recipe scans out")
    expect run.exit_code == 2 and run.stdout == "" and read_file_bytes("out/p.png") is none
    expect run.stderr.starts_with("recolor: recipe line {reason}")
  })
}

test "every kind of shape finds a page with an awkward name" with scenarios {
  lines = """
    outline pages 2,3 final.png 0,0 40000,0 40000,0 0,40000
    oval pages 2,3 final.png 0 0 40000 1
    spare box * 0 0 4 4  // missed? 16 similar pixels
    spare outline * 1,1 5,1 1,5
    """

  with_book(no_shapes + lines, red_scan, () => {
    write_file("damaged/pages 2,3 final.png", no_picture)
    expect run_command("recipe damaged out") == CommandResult {
      exit_code: 1,
      stdout: "old: #c0302a\nnew: #ffd700\n",
      stderr: "recolor: couldn't finish pages 2,3 final.png: it isn't a PNG file\n",
    }
  })
}

const magenta = Color(255, 0, 255).pixel()

// It's 24 by 24, with a red square that's 8 by 8.
fn red_square(at: Size, ground: u32 = white.pixel()) -> Picture {
  rows = List.filled_by(24, y => List.filled_by(24, x => {
    if at <= min(x, y) and max(x, y) < at + 8 { red.pixel() } else { ground }
  }))

  Picture { width: 24, rows }
}

const square_scan: Scans = [("scans/p.png", png_of(red_square(8)))]

// Frames the square at 8 8, or the one at 0 0.
fn with_frame(page: Picture, at: Size) -> Picture {
  rows = List.filled_by(24, y => List.filled_by(24, x => {
    (low, high) = (min(x, y) - at, max(x, y) - at)
    if -4 <= low and high < 12 and (low < 0 or high >= 8) { magenta } else { page.rows[y][x] }
  }))

  Picture { width: 24, rows }
}

fn count_at(path: Str, wanted: u32) -> Int? {
  picture_at(path).map(page => page.rows.sum(row => row.count(pixel => pixel == wanted)))
}

// Runs each version, and checks that the option leaves the page and the report as they were.
fn marked_report() -> Text {
  run = run_command("--marks marks recipe scans out" + each("", " --plain"))
  expect run.exit_code == 0 and run == run_command("recipe scans bare")
  expect read_file_bytes("out/p.png") == read_file_bytes("bare/p.png")
  run.stdout.lines()[2..].join("\n")
}

test "a marked copy has a frame around the listed patch, even over clear pixels" with scenarios {
  (at, frame_size) = each((8, 192), (0, 80))
  scan = red_square(at, white.pixel(each(255, 0)))
  with_book(red_to_gold, square_scan, () => {
    write_file("scans/p.png", png_of(scan))
    expect marked_report()
      == "p.png: 0 pixels changed\n  box p.png {at} {at} 8 8  // missed? 64 similar pixels"
    expect picture_at("marks/p.png") == with_frame(scan, at)
    expect count_at("marks/p.png", magenta) == frame_size
    expect read_file_bytes("out/p.png") == png_of(scan)
  })
}

test "a page that can't be read in bands is still marked" with scenarios {
  stored = red_square(8).rows
    .flat_map(row => concat([[0], row.map(pixel => u8(Int(pixel == red.pixel())))]))
  others: List<(Text, List<u8>)> = [("PLTE", [255, 255, 255, 192, 48, 42])]
  scan = Parts { width: 24, height: 24, color_type: 3, others, stored }.file()
  with_book(red_to_gold, square_scan, () => {
    write_file("scans/p.png", scan)
    expect marked_report().contains("box p.png 8 8 8 8")
    expect picture_at("marks/p.png") == with_frame(red_square(8), 8)
    expect read_file_bytes("out/p.png") == scan
  })
}

test "a page is still marked if its last block has just one Huffman code" with scenarios {
  encoded =
    "iVBORw0KGgoAAAANSUhEUgAAABgAAAAYCAIAAABvFaqvAAAAVElEQVR4nGL4TyXAMGrQqEFYwAEDLaxo1KBRg0gx"
      + "iFQwatCINggAAAD//wXgAQQAAAAAEAAAAAAAAAAAAAAAAAAAAAAAAAAAAAAAAAAAAAAAAAAABCNSQNu3/lg1AAAA"
      + "AElFTkSuQmCC"
  scan = codec.from_base64(encoded) else panic("it's base 64")
  with_book(red_to_gold, square_scan, () => {
    write_file("scans/p.png", scan)
    expect marked_report().contains("box p.png 8 8 8 8")
    expect picture_at("marks/p.png") == with_frame(red_square(8), 8)
    expect count_at("marks/p.png", magenta) == 192
  })
}

test "a marked copy has its page's changes" with scenarios {
  with_book(red_to_gold + "box p.png 8 8 4 8", square_scan, () => {
    expect marked_report().contains("box p.png 8 8 8 8")
    some(page) = picture_at("out/p.png") else panic("there's no page")
    expect page.rows[8..16].all(row => row[8..16] == gold_where((x, _) => x < 4).rows[0])
    expect picture_at("marks/p.png") == with_frame(page, 8)
  })
}

test "a page with no listed patch gets a bare copy, and other files stay" with scenarios {
  with_book(red_to_gold + each("speck 64", "spare box p.png 8 8 8 8"), square_scan, () => {
    write_file("marks/p.png", png_of(with_frame(red_square(8), 8)))
    write_file("marks/notes.txt", "hood\n")
    expect not marked_report().contains("missed?")
    expect read_file_bytes("marks/p.png") == png_of(red_square(8))
    expect read_file_bytes("marks/notes.txt") == "hood\n".bytes
  })
}

test "a speck gets no frame, beside a patch that does" with scenarios {
  var scan = red_square(0)
  scan.rows[20][20] = red.pixel()
  with_book(red_to_gold, square_scan, () => {
    write_file("scans/p.png", png_of(scan))
    expect marked_report().ends_with("1 similar speck not listed")
    expect picture_at("marks/p.png") == with_frame(scan, 0)
  })
}

test "a copy that can't be made leaves its page, its report and the other copies" with scenarios {
  with_book(red_to_gold + each("", "speck 64"), square_scan, () => {
    write_file("scans/q.png", png_of(red_square(8)))
    write_file("marks/p.png/notes.txt", "hood\n")
    expect run_command("--marks marks recipe scans out") == CommandResult {
      exit_code: 1,
      stdout: run_command("--marks others recipe scans bare").stdout,
      stderr: "recolor: couldn't mark p.png: \"marks/p.png\": it's a folder\n",
    }

    expect picture_at("out/p.png") == red_square(8) and picture_at("out/q.png") == red_square(8)
    expect picture_at("marks/q.png") is some(marked) and marked == picture_at("others/q.png")
  })
}

test "a page that fails gets no marked copy, and keeps any earlier one" with scenarios {
  (options, folder, lines) = each(
    ("--marks marks", "marks", ""),
    ("--plain --marks 'checks/first try'", "checks/first try", "box * 0 0 8 8"),
    ("--marks desk", "desk", ""),
  )

  with_book(red_to_gold + lines, square_scan, () => {
    write_file("scans/p.png", no_picture)
    write_file("out/p.png", png_of(red_square(8)))
    write_file("desk/p.png", "an earlier copy\n")
    write_file("desk/notes.txt", "hood\n")
    earlier = read_file_bytes("{folder}/p.png")
    expect run_command("{options} recipe scans out") == CommandResult {
      exit_code: 1,
      stdout: "old: #c0302a\nnew: #ffd700\n",
      stderr: "recolor: couldn't finish p.png: it isn't a PNG file\n",
    }

    expect read_file_bytes("{folder}/p.png") == earlier
    expect read_file_bytes("desk/notes.txt") == "hood\n".bytes
  })
}

test "with no FOLDER or a wrong one, nothing is written" with scenarios {
  (arguments, lines, reason) = each(
    ("recipe scans out --marks", "", "--marks"),
    ("--marks notes.txt recipe scans out", "", "notes.txt"),
    ("--marks notes.txt/marks recipe scans out", "", "notes.txt"),
    ("--marks ./scans/ recipe scans out", "", "the scans would be lost"),
    ("--marks ./out/ recipe scans out", "", "the new pages would be lost"),
    ("--marks out/p.png recipe scans out", "", "the place of the new p.png"),
    ("--marks out/p.png/marks recipe scans out", "", "the place of the new p.png"),
    ("--marks marks recipe scans out", "box q.png 0 0 8 8", "recipe line 3:"),
  )

  with_book(red_to_gold + lines, square_scan, () => {
    write_file("notes.txt", "hood\n")
    run = run_command(arguments)
    expect run.exit_code == 2 and run.stdout == "" and run.stderr.contains(reason)
    expect read_file_bytes("out/p.png") is none and read_file_bytes("marks/p.png") is none
    expect picture_at("scans/p.png") == red_square(8)
  })
}

test "FOLDER may be inside SCANS or OUT, or around them" with scenarios {
  (folder, marked) =
    each(("scans/marks", "scans/marks/p.png"), ("out/a/b", "out/a/b/p.png"), (".", "p.png"))
  with_book(red_to_gold, square_scan, () => {
    expect run_command("--marks {folder} recipe scans out").exit_code == 0
    expect picture_at(marked) == with_frame(red_square(8), 8)
    expect picture_at("scans/p.png") == red_square(8) and picture_at("out/p.png") == red_square(8)
  })
}

test "whatever fails, a marked copy is written whole or not at all" with scenarios {
  with_book(red_to_gold, square_scan, () => {
    // The page is there already, so the copy is the only file whose bytes change.
    write_file("out/p.png", png_of(red_square(8)))
    write_file("marks/p.png", "an earlier copy\n")
    check_all_or_nothing("--marks marks recipe scans out")
  })
}

test "two runs at once can share a FOLDER" with scenarios {
  with_book(red_to_gold, square_scan, () => {
    write_file("specks", "old #c0302a\nnew gold\nspeck 64")
    check_concurrent("--marks marks recipe scans out", "--marks marks specks scans out")
  })
}

test "a marked copy goes with its page, even if the scan is rewritten during the run"
    with scenarios {
  with_book(red_to_gold, square_scan, () => {
    operation = each(1..=80)
    (run, rewrite) = sim.pause_at_file_operation(
      operation,
      1m,
      () => run_command("--marks marks recipe scans out"),
      _ => write_file("scans/p.png", png_of(red_square(0))),
    )

    if operation == 80 { expect rewrite is none }  // So no operation was left out.
    expect run.exit_code == 0
    at = if run.stdout.contains("box p.png 0 0 8 8") { 0 } else { 8 }
    expect picture_at("out/p.png") == red_square(at)
    expect picture_at("marks/p.png") == with_frame(red_square(at), at)
  })
}

test "the help mentions --marks" with scenarios {
  with_book(red_to_gold, square_scan, () => {
    expect run_command("--help").stdout.contains("--marks FOLDER")
  })
}

// What a recipe's shapes do to a whole run.
import server/scenarios { CommandResult, read_file_bytes, run_command, write_file }
import ./color { Color }
import ./picture { Picture }
import ./png/files { png_of }
import ./test_books { Scans, no_picture, picture_at, red_to_gold, usual_scans, with_book }
import ./test_colors { drawn, red }

fn red_page(width: Size) -> List<u8> { png_of(drawn(List.filled(8, "r".repeat(width)))) }

const red_scan: Scans = [("scans/p.png", red_page(8))]

// Shapes that are added to this start at line 4.
const no_shapes = red_to_gold + "speck 0\n"

// Runs each version, and returns the report's lines about pages.
fn report_of_run() -> Text {
  run = run_command("recipe scans out" + each("", " --plain"))
  expect (run.exit_code, run.stderr) == (0, "")
  run.stdout.lines()[2..].join("\n")
}

fn gold_where(is_gold: fn(Int, Int) -> Bool) -> Picture {
  gold = Color(255, 215, 0)
  rows =
    List.filled_by(8, y => List.filled_by(8, x => (if is_gold(x, y) { gold } else { red }).pixel()))
  Picture { width: 8, rows }
}

test "an oval leaves its corners, which are pointed out" with scenarios {
  (oval, changed, missed) = each(("0 0 8 8", 52, 12), ("4 4 8 8", 13, 51))
  with_book(no_shapes + "oval p.png {oval}", red_scan, () => {
    expect report_of_run()
      == "p.png: {changed} pixels changed\n  box p.png 0 0 8 8  // missed? {missed} similar pixels"
  })
}

test "an outline takes in the centers on its edge, whichever way it runs" with scenarios {
  with_book(no_shapes + "outline p.png " + each("0,0 8,0 0,8", "0,8 8,0 0,0"), red_scan, () => {
    expect report_of_run()
      == "p.png: 36 pixels changed\n  box p.png 0 0 8 8  // missed? 28 similar pixels"
    expect picture_at("out/p.png") == gold_where((x, y) => x + y <= 7)
  })
}

test "an outline may go around twice, or cross itself" with scenarios {
  (corners, changed) = each(("0,0 8,0 8,8 0,8 0,0 8,0 8,8 0,8", 64), ("0,0 8,8 8,0 0,8", 40))
  with_book(no_shapes + "outline p.png {corners}", red_scan, () => {
    expect report_of_run().lines()[0] == "p.png: {changed} pixels changed"
  })
}

test "`spare` before a reported line dismisses its patch, where a dab can still be picked"
    with scenarios {
  recipe = "old a.png 9 0\nnew #e8b820\nspeck 0\n"
  with_book(recipe, usual_scans, () => {
    listed = run_command("recipe scans out").stdout.lines().filter_map(line => {
      if line.contains("missed?") { "spare{line}\n" } else { none }
    })

    expect listed.size == 2
    write_file("recipe", recipe + listed.join(""))
    expect run_command("recipe scans out") == CommandResult {
      stdout: "old: #c0302a\nnew: #e8b820\na.png: 0 pixels changed\nb.PNG: 0 pixels changed\n",
    }

    expect read_file_bytes("out/a.png") == read_file_bytes("scans/a.png")
  })
}

test "a shape that's off its page fails it at the earliest such line, spared or not"
    with scenarios {
  first = each(
    "spare oval p.png 8 0 4 4",
    "outline p.png 3,12 0,8 9,9",
    "spare outline p.png 9,0 8,4 12,4",
  )
  with_book(no_shapes + first + each("", "\nbox p.png 0 8 1 1"), red_scan, () => {
    write_file("scans/q.png", red_page(16))
    run = run_command("recipe scans out")
    expect run.exit_code == 1
    expect run.stderr
      == "recolor: couldn't finish p.png: recipe line 4: that's outside the page, which is 8 by 8\n"
    expect read_file_bytes("out/p.png") is none and read_file_bytes("out/q.png") == red_page(16)
  })
}

test "a shape may miss its page, if the box around it doesn't" with scenarios {
  with_book(
    no_shapes + each("oval p.png 7 7 20 20", "outline p.png 20,0 20,20 0,20"),
    red_scan,
    () => {
      expect report_of_run().lines()[0] == "p.png: 0 pixels changed"
    },
  )
}

test "a spared place holds in any order of lines, and is counted once" with scenarios {
  (spare, box) = ("spare outline p.png 0,0 8,0 0,8\n", "box p.png 0 0 4 8\n")
  with_book(
    no_shapes + each(spare + box, box + spare, spare + box + spare, box + spare + box),
    red_scan,
    () => {
      expect report_of_run()
        == "p.png: 6 pixels changed, 26 spared\n  box p.png 0 0 8 8  // missed? 22 similar pixels"
      expect picture_at("out/p.png") == gold_where((x, y) => x < 4 and x + y > 7)
    },
  )
}

test "a page whose changes are all spared is copied" with scenarios {
  shapes = each("box * 0 0 8 8\nspare box p.png 0 0 8 8", "box p.png 0 0 8 8\nspare box * 0 0 8 8")
  with_book(no_shapes + shapes, red_scan, () => {
    expect report_of_run() == "p.png: 0 pixels changed, 64 spared"
    expect read_file_bytes("out/p.png") == red_page(8)
  })
}

test "`*` is each page, and fails none that it's off" with scenarios {
  with_book(
    no_shapes + each("box * 8 0 8 8", "outline * 8,0 16,0 16,8 8,8\nspare oval * 0 8 1 1"),
    red_scan,
    () => {
      write_file("scans/q.png", red_page(16))
      expect report_of_run() == """
        p.png: 0 pixels changed
          box p.png 0 0 8 8  // missed? 64 similar pixels
        q.png: 64 pixels changed
          box q.png 0 0 8 8  // missed? 64 similar pixels
        """
    },
  )
}

test "a wrong shape refuses the recipe, as does `*` in a dab" with scenarios {
  (lines, reason) = each(
    ("oval p.png 0 0 8 8\noutline p.png 0,0 8,0", "5: `outline` takes"),
    ("outline p.png 0,0 8,8 8,0 0,8\noutline p.png 0,0 4,2 8,4 4,2", "5: `outline` takes"),
    ("outline p.png 0,0 8,0 0,8\nspare outline p.png 0,0 8,0 8,8 0, 8", "5: `0,` isn't a corner"),
    (
      "oval p.png 0 0 40000 40000\nbox p.png 0 0 99999 99999\noutline p.png 0,0 40001,0 0,8",
      "6: `40001,0` isn't a corner",
    ),
    ("spare box p.png 0 0 4 4\nspare p.png 0 0 4 4", "5: `spare` takes"),
    ("oval * 0 0 8 8\nspare oval q.png 0 0 4 4", "5: there's no page named q.png"),
    ("spare oval * 0 0 1 1\nprotect * 2 2", "5: there's no page named *"),
  )

  with_book(no_shapes + lines, red_scan, () => {
    run = run_command("recipe scans out")
    expect run.exit_code == 2 and run.stdout == "" and read_file_bytes("out/p.png") is none
    expect run.stderr.starts_with("recolor: recipe line {reason}")
  })
}

test "every kind of shape finds a page with an awkward name" with scenarios {
  lines = """
    outline pages 2,3 final.png 0,0 40000,0 40000,0 0,40000
    oval pages 2,3 final.png 0 0 40000 1
    spare box * 0 0 4 4  // missed? 16 similar pixels
    spare outline * 1,1 5,1 1,5
    """

  with_book(no_shapes + lines, red_scan, () => {
    write_file("damaged/pages 2,3 final.png", no_picture)
    expect run_command("recipe damaged out") == CommandResult {
      exit_code: 1,
      stdout: "old: #c0302a\nnew: #ffd700\n",
      stderr: "recolor: couldn't finish pages 2,3 final.png: it isn't a PNG file\n",
    }
  })
}

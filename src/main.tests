import sim
import server/scenarios {
  CommandResult, check_all_or_nothing, check_concurrent, read_file_bytes, run_command,
  start_command, write_file,
}
import ./color { Color }
import ./picture { Picture }
import ./png/files { Parts, png_of }
import ./test_books { Scans, no_picture, picture_at, red_to_gold, refused, usual_scans, with_book }
import ./test_colors { drawn, hex }

const usual_recipe = "old a.png 0 0\nnew #e8b820\nbox a.png 0 0 6 1\nspeck 0\n"

const one_scan: Scans = [("scans/a.png", png_of(drawn(["rrry"])))]

test "recolors a book, and points out what the boxes missed" with scenarios {
  with_book(usual_recipe, usual_scans, () => {
    expect run_command("recipe scans out" + each("", " --plain")) == CommandResult {
      stdout: """
        old: #c0302a
        new: #e8b820
        a.png: 3 pixels changed
          box a.png 8 0 2 1  // missed? 2 similar pixels
        b.PNG: 0 pixels changed
          box b.PNG 0 0 3 1  // missed? 1 similar pixel

        """,
    }

    expect picture_at("out/a.png") == drawn(["yyy#by..rr"])
    expect picture_at("scans/a.png") == drawn(["rrr#by..rr"])
    expect read_file_bytes("out/b.PNG") == read_file_bytes("scans/b.PNG")
  })
}

test "a second run of a swap starts from the scans again" with scenarios {
  with_book(usual_recipe + "swap", usual_scans, () => {
    for _ in 0..2 {
      expect run_command("recipe scans out").exit_code == 0
      expect picture_at("out/a.png") == drawn(["yyy#br..rr"])
    }
  })
}

test "a protected color reaches the pages" with scenarios {
  with_book("old #c83028\nnew gold\nprotect a.png 0 0\nbox a.png 0 0 9 9", usual_scans, () => {
    expect run_command("recipe scans out").stdout.contains("protected: #c0302a\n")
    expect read_file_bytes("out/a.png") == read_file_bytes("scans/a.png")
  })
}

test "a missed patch that's all dabbed shadow is pointed out" with scenarios {
  with_book("old #c0302a\nold #3c100e\nnew #e8b820", usual_scans, () => {
    rows = List.filled(8, List.filled(24, Color(60, 16, 14).pixel()))
    write_file("scans/a.png", png_of(Picture { width: 24, rows }))
    report = run_command("recipe scans out" + each("", " --plain")).stdout
    expect report.lines().has("  box a.png 0 0 24 8  // missed? 192 similar pixels")
  })
}

test "the sky and a gray aren't pointed out as a muted coat's missed patch" with scenarios {
  with_book("old #c8c0e0\nnew #1c2860", usual_scans, () => {
    rows = List.filled(8, List.filled_by(16, x => [hex(0xc0d0e0), hex(0xc8c8c8)][x / 8].pixel()))
    write_file("sky/p.png", png_of(Picture { width: 16, rows }))
    expect run_command("recipe sky out" + each("", " --plain"))
      == CommandResult { stdout: "old: #c8c0e0\nnew: #1c2860\np.png: 0 pixels changed\n" }
  })
}

test "won't write over the scans" with scenarios {
  with_book(usual_recipe, usual_scans, () => {
    expect run_command("recipe scans {each("scans", "./scans/")}")
      == refused("OUT has to be another folder than SCANS, or the scans would be lost")
  })
}

test "nothing is written if the run can't start" with scenarios {
  with_book(usual_recipe + each("box c.png 0 0 1 1", "old c.png 0 0"), usual_scans, () => {
    expect run_command("recipe scans out") == refused("recipe line 5: there's no page named c.png")
    expect run_command("recipe . out") == refused("there are no PNG pages in SCANS")
    expect run_command("lost scans out") == refused("\"lost\": no such file or folder")
    expect read_file_bytes("out/a.png") is none
  })
}

test "nothing is written if a dab's page is damaged, or the recipe has no colors" with scenarios {
  with_book(usual_recipe, usual_scans, () => {
    write_file("scans/a.png", "?".repeat(99))
    expect run_command("recipe scans out")
      == refused("can't take a dab from a.png: it isn't a PNG file")
    write_file("recipe", "")
    expect run_command("recipe scans out")
      == refused("recipe: it needs an `old` line and a `new` line")
    expect run_command("recipe scans").exit_code == 2
    expect read_file_bytes("out/b.PNG") is none
  })
}

test "a run that's refused says why, and prints no report" with scenarios {
  (arguments, recipe, reason) = each(
    (
      "recipe scans out",
      "old #c0302a\nnew gold\n\n// her hood\ncolour red\n",
      "recipe line 5: `colour` isn't one of",
    ),
    (
      "recipe scans out",
      "old #c0302a\nnew gold\nnew navy\n",
      "only a swap can have more than one `new` line",
    ),
    (
      "recipe scans out",
      "old #c0302a\nnew gold\ntolerance 45\ntolerance 11\n",
      "recipe line 3: `tolerance` takes a number from 1 to 44",
    ),
    (
      "recipe scans out",
      "old p.png 2 2\nnew gold\n",
      "can't take a dab from p.png: it isn't a PNG file",
    ),
    ("recipe scans ./scans/", "old #c0302a\nnew gold\n", "the scans would be lost"),
    ("--marks ./out/ recipe scans out", "old #c0302a\nnew gold\n", "the new pages would be lost"),
  )

  with_book(recipe, [("scans/p.png", no_picture)], () => {
    run = run_command(arguments)
    expect run.exit_code == 2 and run.stdout == "" and run.stderr.contains(reason)
  })
}

test "a recipe and scans from Windows are read, and a JPEG is skipped" with scenarios {
  recipe = "\u{feff}old darkred\r\nnew rgb(1 2 3)\r\nprotect #000\r\n"
  with_book(recipe, [("scans/p.PNG", no_picture), ("scans/cover.JPG", no_picture)], () => {
    run = run_command("recipe scans out")
    expect (run.exit_code, run.stdout) == (1, "old: #8b0000\nnew: #010203\nprotected: #000000\n")
    expect run.stderr.contains("skipped cover.JPG")
  })
}

test "a hidden file, a subfolder and a TIFF make no book" with scenarios {
  with_book(red_to_gold, [], () => {
    for name in [".p.png", "drafts.png/p.png", "p.tif"] { write_file("scans/{name}", no_picture) }
    run = run_command("recipe scans out")
    expect run.exit_code == 2 and run.stdout == ""
    expect run.stderr.contains("there are no PNG pages in SCANS")
  })
}

test "a page that fails keeps its earlier copy" with scenarios {
  with_book(usual_recipe + "box a.png 10 0 1 1", usual_scans, () => {
    write_file("out/a.png", png_of(drawn(["b"])))
    expect run_command("recipe scans out").exit_code == 1
    expect picture_at("out/a.png") == drawn(["b"])
  })
}

test "a page that can't be read is named, and the others are still done" with scenarios {
  with_book(usual_recipe, usual_scans, () => {
    for name in ["0.png", "._a.png", "cover.JPG", "notes.txt"] { write_file("scans/{name}", "?") }
    run = run_command("recipe scans out")
    expect run.exit_code == 1
    expect run.stderr.lines() == [
      "recolor: skipped cover.JPG: only PNG scans can be read",
      "recolor: couldn't finish 0.png: it isn't a PNG file",
    ]

    expect picture_at("out/a.png") == drawn(["yyy#by..rr"])
    expect read_file_bytes("out/0.png") is none
  })
}

test "a subfolder of SCANS is ignored, whatever it's called" with scenarios {
  with_book(usual_recipe, usual_scans, () => {
    without = run_command("recipe scans out")
    write_file("scans/{each("drafts", "drafts.png", "originals.tif")}/a.png", png_of(drawn(["r"])))
    expect run_command("recipe scans out") == without
  })
}

test "every page is written even if nobody reads the report" with scenarios {
  with_book(usual_recipe, usual_scans, () => {
    process = start_command("recipe scans out")
    process.close_output()
    expect process.wait_for_exit(1m) == 141
    expect picture_at("out/a.png") is not none and picture_at("out/b.PNG") is not none
  })
}

test "with more pages than tasks, each is written, and they're reported in order" with scenarios {
  names = List.filled_by(20, i => "p{i.zero_pad(2)}.png")
  with_book(usual_recipe + names.map(name => "box {name} 0 0 99 1\n").join(""), usual_scans, () => {
    for i, name in names {
      write_file("scans/{name}", png_of(drawn(["r#".repeat(i + 2)])))
    }

    expect run_command("recipe scans out").stdout.lines().last_items(20).join("\n")
      == List.filled_by(20, i => "{names[i]}: {i + 2} pixels changed").join("\n")

    for i, name in names {
      expect picture_at("out/{name}") == drawn(["y#".repeat(i + 2)])
    }
  })
}

test "a scan that can't be read in bands still gives its dab and its page" with scenarios {
  with_book(usual_recipe, usual_scans, () => {
    indexed = Parts {
      width: 2,
      color_type: 3,
      others: [("PLTE", [192, 48, 42])],
      stored: [0, 0, 0],
    }

    write_file("scans/a.png", indexed.file())
    expect run_command("recipe scans out").exit_code == 0
    expect picture_at("out/a.png") == drawn(["yy"])
  })
}

test "whatever fails, a page is written whole or not at all" with scenarios {
  with_book(usual_recipe, one_scan, () => check_all_or_nothing("recipe scans out"))
}

test "two runs at once leave one's page or the other's" with scenarios {
  with_book(usual_recipe, one_scan, () => {
    write_file("swap", usual_recipe + "swap")
    check_concurrent("recipe scans out", "swap scans out")
  })
}

test "a scan that's rewritten during a run gives one version's page and report" with scenarios {
  with_book(usual_recipe, one_scan, () => {
    // A page with no changes is read twice, the second time to copy it.
    (dab, scan, page) = each(("a.png 0 0", "rrry", "yyyy"), ("#c0302a", "bbbb", "bbbb"))
    write_file("scans/a.png", png_of(drawn([scan])))
    write_file("recipe", usual_recipe.replace("old a.png 0 0", "old {dab}"))
    operation = each(1..=60)
    (run, rewrite) = sim.pause_at_file_operation(
      operation,
      1m,
      () => run_command("recipe scans out"),
      _ => write_file("scans/a.png", png_of(drawn(["rrrbbbbbrr"]))),
    )

    if operation == 60 { expect rewrite is none }  // So no operation was left out.
    expect run.exit_code == 0
    is_rewritten = run.stdout.contains("missed? 2 similar pixels")
    expect picture_at("out/a.png") == drawn([if is_rewritten { "yyybbbbbrr" } else { page }])
  })
}

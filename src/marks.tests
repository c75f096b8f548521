import codec
import sim
import server/scenarios {
  CommandResult, check_all_or_nothing, check_concurrent, read_file_bytes, run_command, write_file,
}
import ./color { Color }
import ./picture { Picture }
import ./png/files { Parts, png_of }
import ./test_books { Scans, no_picture, picture_at, red_to_gold, with_book }
import ./test_colors { hex, red, white }

const magenta = Color(255, 0, 255).pixel()

// It's 24 by 24, with a red square that's 8 by 8.
fn red_square(at: Size, ground: u32 = white.pixel()) -> Picture {
  rows = List.filled_by(24, y => List.filled_by(24, x => {
    if at <= min(x, y) and max(x, y) < at + 8 { red.pixel() } else { ground }
  }))

  Picture { width: 24, rows }
}

const square_scan: Scans = [("scans/p.png", png_of(red_square(8)))]

// Frames the square at 8 8, or the one at 0 0.
fn with_frame(page: Picture, at: Size) -> Picture {
  rows = List.filled_by(24, y => List.filled_by(24, x => {
    (low, high) = (min(x, y) - at, max(x, y) - at)
    if -4 <= low and high < 12 and (low < 0 or high >= 8) { magenta } else { page.rows[y][x] }
  }))

  Picture { width: 24, rows }
}

fn count_at(path: Str, wanted: u32) -> Int? {
  picture_at(path).map(page => page.rows.sum(row => row.count(pixel => pixel == wanted)))
}

// Runs each version, and checks that the option leaves the page and the report as they were.
fn marked_report() -> Text {
  run = run_command("--marks marks recipe scans out" + each("", " --plain"))
  expect run.exit_code == 0 and run == run_command("recipe scans bare")
  expect read_file_bytes("out/p.png") == read_file_bytes("bare/p.png")
  run.stdout.lines()[2..].join("\n")
}

test "a marked copy has a frame around the listed patch, even over clear pixels" with scenarios {
  (at, frame_size) = each((8, 192), (0, 80))
  scan = red_square(at, white.pixel(each(255, 0)))
  with_book(red_to_gold, square_scan, () => {
    write_file("scans/p.png", png_of(scan))
    expect marked_report()
      == "p.png: 0 pixels changed\n  box p.png {at} {at} 8 8  // missed? 64 similar pixels"
    expect picture_at("marks/p.png") == with_frame(scan, at)
    expect count_at("marks/p.png", magenta) == frame_size
    expect read_file_bytes("out/p.png") == png_of(scan)
  })
}

test "a page that can't be read in bands is still marked" with scenarios {
  stored = red_square(8).rows
    .flat_map(row => concat([[0], row.map(pixel => u8(Int(pixel == red.pixel())))]))
  others: List<(Text, List<u8>)> = [("PLTE", [255, 255, 255, 192, 48, 42])]
  scan = Parts { width: 24, height: 24, color_type: 3, others, stored }.file()
  with_book(red_to_gold, square_scan, () => {
    write_file("scans/p.png", scan)
    expect marked_report().contains("box p.png 8 8 8 8")
    expect picture_at("marks/p.png") == with_frame(red_square(8), 8)
    expect read_file_bytes("out/p.png") == scan
  })
}

test "a page is still marked if its last block has just one Huffman code" with scenarios {
  encoded =
    "iVBORw0KGgoAAAANSUhEUgAAABgAAAAYCAIAAABvFaqvAAAAVElEQVR4nGL4TyXAMGrQqEFYwAEDLaxo1KBRg0gx"
      + "iFQwatCINggAAAD//wXgAQQAAAAAEAAAAAAAAAAAAAAAAAAAAAAAAAAAAAAAAAAAAAAAAAAABCNSQNu3/lg1AAAA"
      + "AElFTkSuQmCC"
  scan = codec.from_base64(encoded) else panic("it's base 64")
  with_book(red_to_gold, square_scan, () => {
    write_file("scans/p.png", scan)
    expect marked_report().contains("box p.png 8 8 8 8")
    expect picture_at("marks/p.png") == with_frame(red_square(8), 8)
    expect count_at("marks/p.png", magenta) == 192
  })
}

test "a marked copy has its page's changes" with scenarios {
  with_book(red_to_gold + "box p.png 8 8 4 8", square_scan, () => {
    expect marked_report().contains("box p.png 8 8 8 8")
    some(page) = picture_at("out/p.png") else panic("there's no page")
    half_gold = List.filled(4, hex(0xffd700).pixel()) + List.filled(4, red.pixel())
    expect page.rows[8..16].all(row => row[8..16] == half_gold)
    expect picture_at("marks/p.png") == with_frame(page, 8)
  })
}

test "a page with no listed patch gets a bare copy, and other files stay" with scenarios {
  with_book(red_to_gold + each("speck 64", "spare box p.png 8 8 8 8"), square_scan, () => {
    write_file("marks/p.png", png_of(with_frame(red_square(8), 8)))
    write_file("marks/notes.txt", "hood\n")
    expect not marked_report().contains("missed?")
    expect read_file_bytes("marks/p.png") == png_of(red_square(8))
    expect read_file_bytes("marks/notes.txt") == "hood\n".bytes
  })
}

test "a speck gets no frame, beside a patch that does" with scenarios {
  var scan = red_square(0)
  scan.rows[20][20] = red.pixel()
  with_book(red_to_gold, square_scan, () => {
    write_file("scans/p.png", png_of(scan))
    expect marked_report().ends_with("1 similar speck not listed")
    expect picture_at("marks/p.png") == with_frame(scan, 0)
  })
}

test "a copy that can't be made leaves its page, its report and the other copies" with scenarios {
  with_book(red_to_gold + each("", "speck 64"), square_scan, () => {
    write_file("scans/q.png", png_of(red_square(8)))
    write_file("marks/p.png/notes.txt", "hood\n")
    expect run_command("--marks marks recipe scans out") == CommandResult {
      exit_code: 1,
      stdout: run_command("--marks others recipe scans bare").stdout,
      stderr: "recolor: couldn't mark p.png: \"marks/p.png\": it's a folder\n",
    }

    expect picture_at("out/p.png") == red_square(8) and picture_at("out/q.png") == red_square(8)
    expect picture_at("marks/q.png") is some(marked) and marked == picture_at("others/q.png")
  })
}

test "a page that fails gets no marked copy, and keeps any earlier one" with scenarios {
  (options, folder, lines) = each(
    ("--marks marks", "marks", ""),
    ("--plain --marks 'checks/first try'", "checks/first try", "box * 0 0 8 8"),
    ("--marks desk", "desk", ""),
  )

  with_book(red_to_gold + lines, square_scan, () => {
    write_file("scans/p.png", no_picture)
    write_file("out/p.png", png_of(red_square(8)))
    write_file("desk/p.png", "an earlier copy\n")
    write_file("desk/notes.txt", "hood\n")
    earlier = read_file_bytes("{folder}/p.png")
    expect run_command("{options} recipe scans out") == CommandResult {
      exit_code: 1,
      stdout: "old: #c0302a\nnew: #ffd700\n",
      stderr: "recolor: couldn't finish p.png: it isn't a PNG file\n",
    }

    expect read_file_bytes("{folder}/p.png") == earlier
    expect read_file_bytes("desk/notes.txt") == "hood\n".bytes
  })
}

test "with no FOLDER or a wrong one, nothing is written" with scenarios {
  (arguments, lines, reason) = each(
    ("recipe scans out --marks", "", "--marks"),
    ("--marks notes.txt recipe scans out", "", "notes.txt"),
    ("--marks notes.txt/marks recipe scans out", "", "notes.txt"),
    ("--marks ./scans/ recipe scans out", "", "the scans would be lost"),
    ("--marks ./out/ recipe scans out", "", "the new pages would be lost"),
    ("--marks out/p.png recipe scans out", "", "the place of the new p.png"),
    ("--marks out/p.png/marks recipe scans out", "", "the place of the new p.png"),
    ("--marks marks recipe scans out", "box q.png 0 0 8 8", "recipe line 3:"),
  )

  with_book(red_to_gold + lines, square_scan, () => {
    write_file("notes.txt", "hood\n")
    run = run_command(arguments)
    expect run.exit_code == 2 and run.stdout == "" and run.stderr.contains(reason)
    expect read_file_bytes("out/p.png") is none and read_file_bytes("marks/p.png") is none
    expect picture_at("scans/p.png") == red_square(8)
  })
}

test "FOLDER may be inside SCANS or OUT, or around them" with scenarios {
  (folder, marked) =
    each(("scans/marks", "scans/marks/p.png"), ("out/a/b", "out/a/b/p.png"), (".", "p.png"))
  with_book(red_to_gold, square_scan, () => {
    expect run_command("--marks {folder} recipe scans out").exit_code == 0
    expect picture_at(marked) == with_frame(red_square(8), 8)
    expect picture_at("scans/p.png") == red_square(8) and picture_at("out/p.png") == red_square(8)
  })
}

test "whatever fails, a marked copy is written whole or not at all" with scenarios {
  with_book(red_to_gold, square_scan, () => {
    // The page is there already, so the copy is the only file whose bytes change.
    write_file("out/p.png", png_of(red_square(8)))
    write_file("marks/p.png", "an earlier copy\n")
    check_all_or_nothing("--marks marks recipe scans out")
  })
}

test "two runs at once can share a FOLDER" with scenarios {
  with_book(red_to_gold, square_scan, () => {
    write_file("specks", "old #c0302a\nnew gold\nspeck 64")
    check_concurrent("--marks marks recipe scans out", "--marks marks specks scans out")
  })
}

test "a marked copy goes with its page, even if the scan is rewritten during the run"
    with scenarios {
  with_book(red_to_gold, square_scan, () => {
    operation = each(1..=80)
    (run, rewrite) = sim.pause_at_file_operation(
      operation,
      1m,
      () => run_command("--marks marks recipe scans out"),
      _ => write_file("scans/p.png", png_of(red_square(0))),
    )

    if operation == 80 { expect rewrite is none }  // So no operation was left out.
    expect run.exit_code == 0
    at = if run.stdout.contains("box p.png 0 0 8 8") { 0 } else { 8 }
    expect picture_at("out/p.png") == red_square(at)
    expect picture_at("marks/p.png") == with_frame(red_square(at), at)
  })
}

test "the help mentions --marks" with scenarios {
  with_book(red_to_gold, square_scan, () => {
    expect run_command("--help").stdout.contains("--marks FOLDER")
  })
}

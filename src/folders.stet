// Makes the folders that a run writes to, and refuses any that would cost a scan or a page.
import io
import ./messages { Refusal }

pub data Folders { scans: Path, out: Path }

pub fn Folders.make_out(self) {
  // It's made first, since a path such as new/../scans leads nowhere until then.
  io.make_folders(@out)
  if io.is_same_file(@scans, @out) {
    fail Refusal { message: "OUT has to be another folder than SCANS, or the scans would be lost" }
  }
}

pub fn Folders.make_for_marks(self, folder: Path, names: [Text]) {
  for name in names {
    page: Path = "{@out}/{name}"
    if io.stat_no_follow(page) is none and io.is_within(folder, page) {
      fail Refusal { message: "--marks needs a folder that won't take the place of the new {name}" }
    }
  }

  io.make_folders(folder)
  if io.is_same_file(@scans, folder) {
    fail Refusal { message: "--marks needs another folder than SCANS, or the scans would be lost" }
  }

  if io.is_same_file(@out, folder) {
    fail Refusal {
      message: "--marks needs another folder than OUT, or the new pages would be lost",
    }
  }

  try_saving_in(folder) catch e {
    fail Refusal { message: "--marks can't write in its folder: {io.error(folder, e.reason)}" }
  }
}

type Abandoned {}

// A save that's abandoned leaves nothing behind.
fn try_saving_in(folder: Path) {
  io.save_with("{folder}/.recolor-trial", _ => fail Abandoned {}) catch Abandoned(_) {}
}

// Reads the files in SCANS. A link is refused, since the scan that it leads to might be in OUT.
import io
import ./messages { Refusal, warn }

pub fn list_pages(folder: Path) -> List<Text> {
  var names = List<Text>()
  for name in io.list_names(folder) {
    if name.starts_with(".") or is_subfolder(folder, name) { continue }
    match name.lower_ascii().cut_last('.').1 {
      some("png") => names.push(name)
      some("jpg" | "jpeg" | "tif" | "tiff") => warn("skipped {name}: only PNG scans can be read")
      else => {}
    }
  }

  if names.is_empty() { fail Refusal { message: "there are no PNG pages in SCANS" } }
  names
}

pub fn read_scan(folder: Path, name: Str) -> List<u8> { io.Folder.open_to_read(folder).read(name) }

pub type OpenScan { pub readonly file: io.File, opened_as: io.Stat }

pub fn OpenScan.new(folder: Path, name: Str) -> OpenScan {
  file = io.Folder.open_to_read(folder).open(name)
  opened_as = file.stat()
  OpenScan { file, opened_as }
}

pub fn OpenScan.fail_if_changed(self) {
  if @file.stat() != @opened_as { fail @file.error(:changed) }
}

pub fn likely_size(folder: Path, name: Str) -> Int { look_up(folder, name)?.size else 0 }

fn is_subfolder(folder: Path, name: Str) -> Bool { look_up(folder, name)?.kind is some(:folder) }

// This is only for planning. What's wrong with a scan is reported when it's read.
fn look_up(folder: Path, name: Str) -> io.Stat? {
  io.stat_no_follow("{folder}/{name}") catch _ { none }
}

// Why a file can't be read as a PNG.
pub table Problem | message: Str {
  not_png         | "it isn't a PNG file"
  truncated       | "the file is cut short"
  bad_checksum    | "the file is damaged: a checksum is wrong"
  bad_header      | "the file is damaged: its header is impossible"
  bad_pixels      | "the file is damaged: its pixels can't be unpacked"
  unsupported     | "it uses an extension of PNG that this program doesn't know"
}

pub Problem is Shown {
  fn text(self) -> Text { @message }
}

// What the program says on standard error.
import system

// Why a run can't start.
pub data Refusal { message: Text }

pub Refusal is Shown {
  fn text(self) -> Text { @message }
}

pub fn warn(message: Str) { Log.line("recolor: {system.unquoted_line(message)}") }

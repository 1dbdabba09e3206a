// The folders that a command was given.
import io
import ./store { Trouble }

pub type Failure =
  | refused(Text)      // The folders that were named don't suit the command.
  | unavailable(Text)  // Too many of them have failed.

// `name` is the path as it's shown in messages.
pub data Folder { path: Path, name: Text }

// Does work that can't go on without this folder.
pub fn Folder.run<R: Owned>(
  self,
  timeout: Duration,
  work: concurrent fn() -> R fails Trouble | io.Error,
) -> R {
  store.in_time(timeout, work) catch trouble {
    fail Failure.unavailable("{@name} {trouble.describe()}")
  }
}

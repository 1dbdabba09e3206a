// The command line: it reads the arguments, runs one command and prints how that went.
import cli
import io
import printf
import system
import ./group { Failure, Folder }
import ./setup

// Agrees with other processes on one list of commands, through a majority of storage folders.
data Options {
  timeout: Timeout = 2s,  // how long to wait for a folder that hangs
  action: Action,
}

type Action =
  | init(folders: Folders)  // make a new group of blank folders

type Folders = List<cli.File> where it.size > 0
type Timeout = Duration where it > 0s, "must be more than 0s"

Options is cli.Cli { timeout as "-t --timeout DURATION", action as "COMMAND" }

fn folder_of(file: cli.File) -> Folder {
  Folder { path: file.path(), name: printf.replace_control_chars(file.text()) }
}

fn run(options: Options) {
  match options.action {
    :init(files) => {
      setup.init(files.map(folder_of), options.timeout)
      Console.print("Made a group of {files.size.with_noun("folder", "folders")}.")
    }
  }
}

fn stop(exit_code: u8, message: Str) -> u8 {
  io.report(exit_code, "agree: {system.unquoted_line(message)}")
}

fn main() -> u8 {
  options = cli.read<Options>("agree") catch e { return cli.report(e) }
  run(options) catch failure {
    return match failure {
      :unavailable(message) => stop(1, message)
      :refused(message) => stop(2, message)
    }
  }

  0
}

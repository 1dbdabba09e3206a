// The files in one folder. No call here waits for a lock.
//
//     label          which group the folder belongs to, and its own id
//     store-ID/      everything that the folder with that id has been given
//
// An id is never used again once its label is lost. So what a slow process writes to an emptied
// folder can't pass for the work of the folder that's rebuilt in its place.
import cores
import io
import json { Json }
import tasks
import ./entries { Id, Voters }
import ./seal { seal, unseal }

// A group is known by its founders, which are the folders that vote on position 1.
pub data Label { founders: Voters, id: Id }

pub Label is Json { is_saved = true }

// Why a folder gave no answer.
pub type Trouble = missing | unlabeled | damaged(file: Text) | silent | failed(Text)

pub fn Trouble.describe(self) -> Text {
  match self {
    :missing => "is missing"
    :unlabeled => "is empty or has lost its label, so it can't vote until it's rebuilt"
    :damaged(file) => "has a damaged file, {file}"
    :silent => "didn't answer in time"
    :failed(message) => "failed: {message}"
  }
}

const label_file = "label"

fn store_name(id: Id) -> Text { "store-{id}" }

// Does some work on a folder, and gives up if the folder hangs. A call that's abandoned may still
// take effect later, which is harmless since no file ever changes its meaning.
pub fn in_time<R: Owned>(
  timeout: Duration,
  work: concurrent fn() -> R fails Trouble | io.Error,
) -> R fails Trouble {
  tasks.limit_waits(timeout, () => cores.without_blocking(work)) catch e {
    fail match e {
      Trouble(trouble) => trouble
      io.Error(error) => Trouble.failed(error.unquoted())
      cores.Interrupted(_) => Trouble.silent
    }
  }
}

fn open(path: Path) -> io.Folder {
  io.Folder.open_to_edit(path) catch io.Error { reason: :missing, .. } { fail Trouble.missing }
}

// True if the folder may be given a label. One with a damaged label has to be emptied first.
pub fn is_blank(path: Path) -> Bool {
  folder = open(path) catch Trouble(_) { return true }
  not folder.exists(label_file)
}

// Fails if the folder has a label already. The label comes last, so a crash leaves the folder
// blank.
pub fn create(path: Path, label: Label) {
  folder = io.Folder.open_or_create(path)
  store = store_name(label.id)
  folder.make_folders("{store}/ballots")
  folder.make_folders("{store}/decided")
  folder.stage(label_file, seal(label), at: "{store}/{label_file}")
  folder.rename_new("{store}/{label_file}", label_file)
}

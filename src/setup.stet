// Making a new group out of blank folders.
import io
import ./entries { Id, Voters, new_id }
import ./group { Folder, Failure }
import ./store { Label }

fn new_voters(count: Int) -> Voters {
  require count >= 1

  var ids = List<Id>()
  while ids.size < count { ids.push_unique(new_id()) }
  ids
}

// Every folder has to be blank. An emptied folder looks just like one that an interrupted run never
// reached, so a second run mustn't finish the job.
pub fn init(folders: [Folder], timeout: Duration) {
  for folder in folders {
    if not folder.run(timeout, () => store.is_blank(folder.path)) {
      fail Failure.refused("{folder.name} already has a label")
    }
  }

  for index, folder in folders {
    folder.run(timeout, () => io.make_folders(folder.path))
    for earlier in folders[..index] {
      if folder.run(timeout, () => io.is_same_file(folder.path, earlier.path)) {
        fail Failure.refused("{earlier.name} and {folder.name} are the same folder")
      }
    }
  }

  founders = new_voters(folders.size)
  for index, folder in folders {
    label = Label { founders: copy founders, id: founders[index], has_mirror: true }
    folder.run(timeout, () => store.create(folder.path, label))
  }
}

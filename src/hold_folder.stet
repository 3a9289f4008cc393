// The folder that keeps the holds. They're all in one file, which is replaced whole, so a crash or
// a failed save can only leave holds that were all valid together.
import cores
import io
import json
import settings
import ./holds { Holds }

// A server that was just killed may take a moment to let go of the folder.
const lock_wait = 2s

fn file_in(folder: Path) -> Path { "{folder}/holds.json" }

// Creates the folder if it's missing, and keeps other servers out until the lock is dropped.
pub fn lock(folder: Path) -> io.Lock fails settings.Invalid {
  io.make_folders(folder) catch error { fail settings.invalid("--holds", "{error}") }
  io.lock("{folder}/", lock_wait) catch error { fail settings.invalid("--holds", "{error}") }
}

pub fn load(folder: Path) -> Holds fails settings.Invalid {
  contents = io.read(file_in(folder)) catch error {
    if error.reason is :missing { return Holds() }
    fail settings.invalid("--holds", "{error}")
  }

  json.decode_saved<Holds>(contents) catch error { fail settings.invalid("--holds", "{error}") }
}

// Returns true once they're on the disk. Otherwise the file may have the old holds or the new.
pub fn save(folder: Path, holds: Holds) -> Bool {
  claim if result { io.save returned _ }

  contents = cores.compute(() => json.encode(holds)) else return false
  io.save(file_in(folder), contents) catch error {
    Log.line("the holds couldn't be saved: {error}")
    return false
  }

  true
}

// Takes up each new version of the records file, and ends the holds that it says are drawn.
import cores
import semaphore
import settings
import tasks
import ./keeper { Latest, Turn }
import ./parts { Name }
import ./records_file
import ./storeroom { Storeroom }

const reload_interval = 2s

// The newest records, and the names that they or any that they overtook say are drawn.
data Export { room: Frozen<Storeroom>, drawn: Set<Name> }

// The export that has been read but not taken up yet, if any. It's only used during a turn.
shared port Pending = PendingExport { get, add, clear }

data PendingExport { export: Export? = none }

fn PendingExport.get(self) -> Export? { @export }

fn PendingExport.add(edit self, take room: Frozen<Storeroom>) {
  var drawn = @export?.drawn else Set()
  drawn.extend(room.records.drawn)
  @export = Export { room, drawn }
}

fn PendingExport.clear(edit self) { @export = none }

// Puts the pending records in use, and ends the drawn names in the same step. If that can't be
// saved they stay pending, or a restart could bring a drawn hold back.
fn take_up_pending(folder: Path?) {
  export = Pending.get() else return
  latest = Latest.get().room
  ending = export.drawn.difference(latest.holds.ended).keys()
  room = cores.compute(() => Frozen.of(export.room.with_holds(latest.holds))) else return
  if folder is some(path) and not ending.is_empty() {
    if not keeper.commit(room.value, :end(ending), path) { return }
  } else {
    Latest.set(room)
  }

  Pending.clear()
}

fn take_up(just_read: Frozen<Storeroom>, folder: Path?) {
  semaphore.with_permit(Turn, () => {
    Pending.add(just_read)
    take_up_pending(folder)
  }) catch _ {}  // The server is stopping.
}

fn keep_retrying(folder: Path?) {
  while tasks.sleep(reload_interval) is :woke {
    semaphore.with_permit(Turn, () => take_up_pending(folder)) catch _ {}  // It's stopping.
  }
}

// Runs until it's canceled. If a new version can't be read, that's logged, and the one before it
// stays in use.
pub fn follow_file(file: Path, folder: Path?) {
  with Pending = PendingExport {} {
    tasks.cancel_when(
      () => settings.on_reload(
        [file],
        reload_interval,
        _ => Storeroom(records_file.load(file)),
        room => take_up(Frozen.of(room), folder),
      ),
      () => keep_retrying(folder),
    )
  }
}

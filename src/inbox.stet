// The requests to change a hold that haven't been answered yet. Those about one hold are handed out
// one at a time, in the order that they arrived. They take up no worker while they wait.
import net
import tasks
import ./parts { Name }

// This is more than the socket's buffer holds. Any more are dropped, as they would be there, and
// the handheld asks again.
const max_waiting = 4096

const changed = tasks.Notify.new()

pub data Datagram { sender: net.Peer, bytes: List<u8> }

pub shared port Inbox = Unanswered { add, start_next, finish }

pub data Unanswered {
  waiting: List<(Name, Datagram)> = [],  // the oldest comes first
  in_progress: Set<Name> = Set(),
}

// The next request about this hold starts once this is dropped, even by a panic.
pub unique type Started { name: Name, pub readonly datagram: Datagram } cleanup Inbox.finish(name)

fn Unanswered.add(edit self, take name: Name, take datagram: Datagram) {
  if @waiting.size >= max_waiting { return }

  @waiting.push((name, datagram))
  changed.wake_all()
}

fn Unanswered.start_next(edit self) -> Started? {
  at = try @waiting.find_where(((name, _)) => not @in_progress.has(name))
  (name, datagram) = @waiting.remove(at)
  @in_progress.add(name)
  Started { name, datagram }
}

fn Unanswered.finish(edit self, name: Name) {
  @in_progress.swap_remove(name)
  changed.wake_all()
}

pub fn wait_for_next() -> tasks.Next<Started> { changed.wait_for_item(() => Inbox.start_next()) }

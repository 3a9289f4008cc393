// The requests to change a hold that haven't been answered yet. Those about one hold are handed out
// one at a time, in the order that they arrived. They take up no worker while they wait.
import net
import tasks
import ./parts { Name }
import ./protocol { Message }

// This is more than the socket's buffer holds. Any more are dropped, as they would be there, and
// the handheld asks again.
const max_unstarted = 4096

const changed = tasks.Notify.new()

pub data Datagram { sender: net.Peer, message: Message }

pub shared port Inbox = Unanswered { add, start_next, finish }

pub data Unanswered {
  ready: Deque<(Name, Datagram)> = Deque(),
  // For each hold that has a request ready or started, the ones that arrived after it.
  behind: Map<Name, Deque<Datagram>> = Map(),
  unstarted_count: Int = 0,
}

// The next request about this hold starts once this is dropped, even by a panic.
pub unique type Started { name: Name, pub readonly datagram: Datagram } cleanup Inbox.finish(name)

fn Unanswered.make_ready(edit self, take name: Name, take datagram: Datagram) {
  @ready.push_back((name, datagram))
  changed.wake_all()
}

fn Unanswered.add(edit self, name: Name, take datagram: Datagram) {
  if @unstarted_count >= max_unstarted { return }

  @unstarted_count += 1
  if edit @behind.get(name) is some(line) {
    line.push_back(datagram)
  } else {
    @behind[name] = Deque()
    @make_ready(name, datagram)
  }
}

fn Unanswered.start_next(edit self) -> Started? {
  (name, datagram) = try @ready.pop_front()
  @unstarted_count -= 1
  Started { name, datagram }
}

fn Unanswered.finish(edit self, name: Name) {
  match @behind[name].pop_front() {
    some(datagram) => @make_ready(name, datagram)
    none => { @behind.swap_remove(name) }
  }
}

pub fn wait_for_next() -> tasks.Next<Started> { changed.wait_for_item(() => Inbox.start_next()) }

// Keeps the storeroom that requests are answered from. Changes to it take turns, and each is saved
// before anyone sees it. A request that has nothing to save never waits for a turn.
import cores
import semaphore
import settings
import time
import ./hold_folder
import ./holds { Change, Holds }
import ./parts { Name }
import ./protocol { Message, Reply }
import ./storeroom { Storeroom }

// The latest good records, with the holds as they were last saved. A request keeps the version that
// it began with.
pub shared port Latest = Version { get, set }

// This has one permit, which is held from reading Latest to setting it.
pub shared port Turn = semaphore.Semaphore

pub data Version { room: Frozen<Storeroom>, number: Int = 0 }

fn Version.get(self) -> Version { self }

fn Version.set(edit self, take room: Frozen<Storeroom>) {
  self = Version { room, number: @number + 1 }
}

// The holds that the disk may not have as Latest does, since a save that fails may still have
// replaced the file.
pub shared port Unsettled = UnsettledHolds { has, add, clear }

pub data UnsettledHolds { names: Set<Name> = Set() }

fn UnsettledHolds.has(self, name: Name) -> Bool { @names.has(name) }

fn UnsettledHolds.add(edit self, name: Name) { @names.add(name) }

fn UnsettledHolds.clear(edit self) { @names.clear() }

// Gives the records the holds that were saved, less those that are drawn. It saves them even if
// none are, to show that the folder can be written.
pub fn restore(room: Storeroom, folder: Path) -> Storeroom fails settings.Invalid {
  var holds = hold_folder.load(folder)
  holds.end(room.records.drawn)
  if not hold_folder.save(folder, holds) { fail settings.invalid("--holds", "it can't be written") }

  room.with_holds(holds)
}

// The file is replaced whole, so a save that succeeds settles every hold.
fn settle(holds: Holds, folder: Path) -> Bool {
  claim before Unsettled.clear() { hold_folder.save(_, holds) returned true }
  claim result == (Unsettled.clear called)

  if not hold_folder.save(folder, holds) { return false }

  Unsettled.clear()
  true
}

// The caller has to have the turn. Returns false, and leaves Latest alone, if the change couldn't
// be saved.
pub fn commit(room: Storeroom, change: Change, folder: Path) -> Bool {
  claim before Latest.set(next) { hold_folder.save(_, next.holds) returned true }
  claim result == (Latest.set called)

  next = cores.compute(() => Frozen.of(room.after(change))) else return false
  if not settle(next.holds, folder) { return false }

  Latest.set(next)
  true
}

// A reply, and the version of the storeroom that it was worked out from.
data Decision { reply: Reply, basis: Version }

// Searches run on helper threads, so that one long search doesn't hold up the other handhelds.
fn decide(message: Message, keeps_holds: Bool) -> Decision? {
  basis = Latest.get()
  today = time.date(Clock.now())
  reply = try cores.compute(() => protocol.reply_to(basis.room.value, message, today, keeps_holds))
  Decision { reply, basis }
}

// Whether this reply about the named hold has to wait for the disk.
fn Decision.needs_a_save(self, name: Name) -> Bool {
  @reply.change is not none or Unsettled.has(name)
}

// Makes any change, and returns true once the disk has the named hold as the reply leaves it.
fn Decision.carry_out(self, name: Name, folder: Path) -> Bool {
  change = @reply.change else return settle(@basis.room.holds, folder)

  Unsettled.add(name)
  commit(@basis.room.value, change, folder)
}

// The first decision was made before this turn. If another change or new records came in between,
// it may no longer be right, so it's made again.
fn respond_in_turn(message: Message, first: Decision, name: Name, folder: Path) -> Text? {
  is_stale = first.basis.number != Latest.get().number
  decision = if is_stale { try decide(message, keeps_holds: true) } else { first }
  if decision.needs_a_save(name) and not decision.carry_out(name, folder) {
    return protocol.refusal(message.tag, :not_saved).text
  }

  decision.reply.text
}

// Returns the reply, once any change that it reports has been made, or none if the server is
// stopping. Calls about the same hold mustn't overlap, which the inbox sees to.
pub fn respond(message: Message, holds_folder: Path?) -> Text? {
  // A change that's tried is unsettled until it's saved, and any reply about an unsettled hold
  // needs a save first.
  spec named = message.hold_to_change()
  claim before commit(_, _, _) { named is some(tried) and Unsettled.add(tried) called }
  claim if holds_folder is not none and named is some(asked) and result is some(text) {
    text.ends_with(" not_saved\n")
      or hold_folder.save returned true
      or Unsettled.has(asked) returned false
  }

  // It decides before it takes a turn, so that a refusal or a repeat waits for nobody's save.
  decision = try decide(message, keeps_holds: holds_folder is not none)
  folder = holds_folder else return decision.reply.text
  name = message.hold_to_change() else return decision.reply.text
  if not decision.needs_a_save(name) { return decision.reply.text }

  semaphore.with_permit(Turn, () => respond_in_turn(message, decision, name, folder)) catch _ {
    none
  }
}

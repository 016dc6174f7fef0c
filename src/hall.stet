// The state that all connections share: who is here, and what they have yet to be sent.
import shared_state { SharedState, Table, Tx, Visitor }
import tasks

const max_outbox_size = 64 << 10  // A player who falls further behind than this is disconnected.
const output_added = tasks.Notify.new()

// What a player has yet to be sent. If `is_last` is set, their connection ends after that.
pub data Outbox { text: Text = "", is_last: Bool = false }

data Guest { outbox: Outbox = Outbox {} }

pub shared port Shared = SharedState<Hall>
pub type Hall { guests: Table<Text, Guest> = Table() }

fn Hall.visit_tables(edit self, edit visitor: Visitor) { @guests.visit(edit visitor) }

pub fn new() -> SharedState<Hall> { shared_state.new(Hall {}, Hall.visit_tables) }

// Returns false if somebody here already has the name.
pub fn Hall.arrive(edit self, name: Str) -> Bool {
  if @guests.has(name) { return false }
  @guests.put(name, Guest {})
  true
}

pub fn Hall.depart(edit self, name: Str) { @guests.remove(name) }

// Queues one or more lines for a player. `text` has no final newline.
pub fn Hall.tell(edit self, edit tx: Tx, name: Str, text: Str) {
  edit outbox = @guests.at_to_edit(name).outbox
  if outbox.is_last { return }
  outbox.is_last = outbox.text.size + text.size > max_outbox_size
  outbox.text.add(if outbox.is_last { "You fell too far behind.\n" } else { "{text}\n" })
  tx.wake_all(output_signal(name))
}

// This is woken whenever something is added to the player's outbox.
pub fn output_signal(name: Str) -> tasks.Notify { output_added.derive_from_text(name) }

pub fn Hall.has_output(self, name: Str) -> Bool { @guests.at(name).outbox.text != "" }

pub fn Hall.take_outbox(edit self, name: Str) -> Outbox {
  replace(edit @guests.at_to_edit(name).outbox, Outbox {})
}

// The state that all connections share: who is here, which rooms they're in, and what they have
// yet to be sent.
import shared_state { SharedState, Table, Tx, Visitor }
import tasks
import ./commands { Command }
import ./narration
import ./outboxes { Outbox, Output }
import ./rooms { Message, Refusal, Room }

const max_rooms_listed = 20
const output_added = tasks.Notify.new()

data Guest { outbox: Outbox = Outbox(), room: Text? = none }

pub shared port Shared = SharedState<Hall>

// A room lasts only while it has members, so the listener's limit on connections bounds both
// tables.
pub type Hall {
  turn_time: Duration,
  guests: Table<Text, Guest> = Table(),
  rooms: Table<Text, Room> = Table(),
}

fn Hall.visit_tables(edit self, edit visitor: Visitor) {
  @guests.visit(edit visitor)
  @rooms.visit(edit visitor)
}

pub fn new(turn_time: Duration) -> SharedState<Hall> {
  shared_state.new(Hall { turn_time }, Hall.visit_tables)
}

// Returns false if somebody here already has the name.
pub fn Hall.arrive(edit self, name: Str) -> Bool {
  if @guests.has(name) { return false }
  @guests.put(name, Guest {})
  true
}

pub fn Hall.depart(edit self, edit tx: Tx, name: Str) {
  if @guests.at(name).room is some(room_name) { @leave(edit tx, name, room_name) }
  @guests.remove(name)
}

// A command that's refused fails with the reason, which is worded for the player.
pub fn Hall.run(edit self, edit tx: Tx, name: Str, command: Command) {
  match command {
    :help => @tell(edit tx, name, commands.help)
    :rules => @tell(edit tx, name, narration.rules)
    :rooms => @tell(edit tx, name, @open_rooms())
    :join(room_name) => @join(edit tx, name, room_name)
    :leave => {
      @leave(edit tx, name, @room_of(name))
      @tell(edit tx, name, "You've left the room.")
    }
    :start => @deliver(edit tx, @rooms.at_to_edit(@room_of(name)).start())
    :start_match(rounds) => @deliver(edit tx, @rooms.at_to_edit(@room_of(name)).start_match(rounds))
    :finish => @deliver(edit tx, @rooms.at_to_edit(@room_of(name)).finish(name))
    :log => @tell(edit tx, name, @rooms.at(@room_of(name)).log(name))
    :score => @tell(edit tx, name, @rooms.at(@room_of(name)).score())
    :ask(question) => @deliver(edit tx, @rooms.at_to_edit(@room_of(name)).ask(name, question))
    :pass => @deliver(edit tx, @rooms.at_to_edit(@room_of(name)).pass(name))
    :choose(door) => @deliver(edit tx, @rooms.at_to_edit(@room_of(name)).choose(name, door))
  }
}

pub fn Hall.overdue_rooms(self, now: MonotonicTime) -> List<Text> {
  @rooms.keys_where((_, room) => room.is_overdue(now))
}

// Does nothing if a player has acted, or everyone has left, since the room was found overdue.
pub fn Hall.time_out(edit self, edit tx: Tx, room_name: Str, now: MonotonicTime) {
  edit room = @rooms.get_to_edit(room_name) else return
  if room.is_overdue(now) { @deliver(edit tx, room.time_out()) }
}

fn Hall.room_of(self, name: Str) -> Text { @guests.at(name).room else fail Refusal.not_in_room }

// This keeps only the names that it lists. All of them might not fit in a connection's memory.
fn Hall.open_rooms(self) -> Text {
  var listed = List<Text>(), open_count = 0
  @rooms.each((room_name, room) => {
    if not room.is_open() { return }
    open_count += 1
    if listed.size == max_rooms_listed and room_name > listed[max_rooms_listed - 1] { return }
    listed.insert(listed.partition_point(other => other < room_name), room_name)
    listed.truncate(max_rooms_listed)
  })

  if listed.is_empty() {
    return "No room has a free seat. Type `join ROOM` to open one."
  }

  var lines = listed.map(room_name => "{room_name}: {@rooms.at(room_name).members.join(", ")}")
  if open_count > listed.size { lines.push("...and {open_count - listed.size} more.") }
  lines.join("\n")
}

fn Hall.join(edit self, edit tx: Tx, name: Str, room_name: Str) {
  if @guests.at(name).room is not none { fail Refusal.already_in_room }
  messages = @rooms.get_or_insert(room_name, Room(@turn_time)).join(name)
  @guests.at_to_edit(name).room = room_name
  @deliver(edit tx, messages)
}

fn Hall.leave(edit self, edit tx: Tx, name: Str, room_name: Str) {
  messages = @rooms.at_to_edit(room_name).leave(name)
  if @rooms.at(room_name).members.is_empty() { @rooms.remove(room_name) }
  @guests.at_to_edit(name).room = none
  @deliver(edit tx, messages)
}

fn Hall.deliver(edit self, edit tx: Tx, messages: [Message]) {
  for message in messages { @tell(edit tx, message.to, message.text, message.is_notice) }
}

// Queues one or more lines for a player. `text` has no final newline.
pub fn Hall.tell(edit self, edit tx: Tx, name: Str, text: Str, is_notice: Bool = false) {
  @guests.at_to_edit(name).outbox.add(text, is_notice)
  tx.wake_all(output_signal(name))
}

// This is woken whenever something is added to the player's outbox.
pub fn output_signal(name: Str) -> tasks.Notify { output_added.derive_from_text(name) }

pub fn Hall.has_output(self, name: Str) -> Bool { not @guests.at(name).outbox.is_empty() }

pub fn Hall.take_output(edit self, name: Str) -> Output {
  replace(edit @guests.at_to_edit(name).outbox, Outbox()).output()
}

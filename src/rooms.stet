// One room, and what each of its members is told. A room only returns its messages, and the hall
// delivers them.
import ./games

pub data Message { to: Text, text: Text }

pub type Room { pub readonly members: List<Text> = [] }

pub table Refusal | message: Str {
  not_in_room     | "You aren't in a room. Type `join ROOM`."
  already_in_room | "You're already in a room. Type `leave` first."
  room_full       | "That room is full."
}

pub Refusal is Shown {
  fn text(self) -> Text { @message }
}

pub fn Room.new() -> Room { Room {} }

fn Room.tell_all(self, text: Str) -> List<Message> { @members.map(to => Message { to, text }) }

pub fn Room.refusal_to_join(self) -> Refusal? {
  if @members.size >= games.max_players { :room_full } else { none }
}

pub fn Room.join(edit self, name: Str) -> List<Message> {
  if @refusal_to_join() is some(refusal) { fail refusal }
  @members.push(name)
  @tell_all("{name} is here. In this room: {@members.join(", ")}.")
}

pub fn Room.leave(edit self, name: Str) -> List<Message> {
  @members.retain(member => member != name)
  @tell_all("{name} has left.")
}

// The commands that a player can type.

const max_name_size = 12
pub const name_rule = "A name is 1 to 12 letters or digits."

// The name of a player or a room. Others see it, so it mustn't be able to pass for a message or
// control a terminal.
pub fn is_name(name: Str) -> Bool {
  1 <= name.size <= max_name_size and name.bytes.all(byte => byte is 'a'..='z' | '0'..='9')
}

pub type Command = help | rooms | join(room: Text) | leave

pub table BadCommand | message: Str {
  unknown            | "That isn't a command. Type `help` for the list."
  bad_room           | "Type `join ROOM`, where ROOM is 1 to 12 letters or digits."
}

pub BadCommand is Shown {
  fn text(self) -> Text { @message }
}

// `line` is in lower case.
pub fn parse(line: Str) -> Command {
  match line.words().list() {
    ["help"] => :help
    ["rooms"] => :rooms
    ["join", room] if is_name(room) => :join(room)
    ["join", ..] => fail BadCommand.bad_room
    ["leave"] => :leave
    else => fail BadCommand.unknown
  }
}

pub const help = """
  rooms         list the rooms that have a free seat
  join ROOM     enter a room, or open a new one
  leave         leave the room
  quit          disconnect
  """

// The commands that a player can type.
import ./grammar
import ./keepers { Keeper }
import ./matches { Rounds }

const max_name_size = 12
pub const name_rule = "A name is 1 to 12 letters or digits."

// The name of a player or a room. Others see it, so it mustn't be able to pass for a message or
// control a terminal.
pub fn is_name(name: Str) -> Bool {
  1 <= name.size <= max_name_size and name.bytes.all(byte => byte is 'a'..='z' | '0'..='9')
}

// A question stays as text until it reaches the game, which knows what day it is.
pub type Command =
  | help
  | rules
  | rooms
  | join(room: Text)
  | leave
  | start
  | start_match(Rounds)
  | finish
  | log
  | score
  | ask(question: Text)
  | pass
  | choose(door: Keeper)

pub table BadCommand | message: Str {
  unknown            | "That isn't a command. Type `help` for the list."
  bad_room           | "Type `join ROOM`, where ROOM is 1 to 12 letters or digits."
  bad_door           | "Type `choose KEEPER`, where KEEPER is Ash, Birch, Cedar, Dogwood or Elm."
  bad_rounds         | "Type `match N`, where N is 1 to 5 rounds."
}

pub BadCommand is Shown {
  fn text(self) -> Text { @message }
}

// `line` is in lower case.
pub fn parse(line: Str) -> Command {
  words = line.words().list()
  match words {
    ["help"] => :help
    ["rules"] => :rules
    ["rooms"] => :rooms
    ["join", room] if is_name(room) => :join(room)
    ["join", ..] => fail BadCommand.bad_room
    ["leave"] => :leave
    ["start"] => :start
    ["match"] => :start_match(matches.default_rounds)
    ["match", number] if parse_rounds(number) is some(rounds) => :start_match(rounds)
    ["match", ..] => fail BadCommand.bad_rounds
    ["finish"] => :finish
    ["log"] => :log
    ["score"] => :score
    ["ask", ..] => :ask(words[1..].join(" "))
    ["pass"] => :pass
    ["choose", door] if grammar.parse_keeper(door) is some(keeper) => :choose(keeper)
    ["choose", ..] => fail BadCommand.bad_door
    else => fail BadCommand.unknown
  }
}

fn parse_rounds(word: Str) -> Rounds? { Rounds.of(try word.parse_digits(10)) }

pub const help = """
  rules          how to play, and how to build a question
  rooms          list the rooms that have a free seat
  join ROOM      enter a room, or open a new one
  start          begin a game with everyone in the room (alone, it's practice)
  match N        begin a match of 1 to 5 rounds, for points (2 if N is left out)
  finish         end the match early, between games, and name its champion
  ask ...        on your turn: ask ash whether birch says elm leads out
  pass           give up your turn
  choose KEEPER  pick that keeper's door, at any time, once and for all
  log            show your fact and every answer so far
  score          show the match's totals, from its finished games
  leave          leave the room, and any game in it
  quit           disconnect
  """

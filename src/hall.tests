import clock { FakeRandom }

const names = ["ann", "bob", "cy"]

type Action =
  | join_attic
  | join_cellar
  | leave
  | start
  | start_match
  | finish
  | score
  | ask
  | pass
  | choose
  | log
  | wait
  | reconnect

data Step { who: u8, action: Action }

fn Step.name(self) -> Str { names[@who % 3] }

// As in the server, a refused command leaves the hall as it was.
fn Hall.type_line(edit self, name: Str, line: Str) {
  var draft = copy self, tx = Tx.for_test()
  draft.run(edit tx, name, commands.parse(line)) catch _ { return }
  self = draft
}

fn Hall.carry_out(edit self, step: Step) {
  name = step.name()
  var tx = Tx.for_test()
  match step.action {
    :join_attic => @type_line(name, "join attic")
    :join_cellar => @type_line(name, "join cellar")
    :leave => @type_line(name, "leave")
    :start => @type_line(name, "start")
    :start_match => @type_line(name, "match 1")
    :finish => @type_line(name, "finish")
    :score => @type_line(name, "score")
    :ask => @type_line(name, "ask ash whether birch said yesterday elm leads out")
    :pass => @type_line(name, "pass")
    :choose => @type_line(name, "choose elm")
    :log => @type_line(name, "log")
    :wait => @time_out(edit tx, "attic", Clock.monotonic() + 1m)
    :reconnect => {
      @depart(edit tx, name)
      expect @arrive(name)
    }
  }
}

// Everyone is in the attic, and a game has begun.
fn busy_hall() -> Hall {
  var hall = Hall { turn_time: 1m }
  for name in names {
    _ = hall.arrive(name)
    hall.type_line(name, "join attic")
  }

  hall.type_line("ann", "start")
  hall
}

test "whatever players do, rooms and guests agree, and nothing is left behind" (steps: List<Step>) {
  var hall = busy_hall(), tx = Tx.for_test()
  for step in steps {
    hall.carry_out(step)
    for guest in names {
      rooms_with_guest = hall.rooms.keys_where((_, room) => room.members.has(guest))
      expect rooms_with_guest.size <= 1 and rooms_with_guest.first() == hall.guests.at(guest).room
    }
  }

  for name in names { hall.depart(edit tx, name) }
  expect hall.rooms.is_empty() and hall.guests.is_empty()
}

test "no line crashes a game" (line: Text) {
  var hall = busy_hall()
  for start in ["", "ask ", "ask ash whether elm lies on day ", "choose ", "join ", "match "] {
    hall.type_line("ann", start + line)
  }
}

test "the farthest days can be asked about" {
  var hall = busy_hall()
  hall.type_line("ann", "ask a b says on day {Int.min_value()} c lies on day {Int.max_value()}")
  expect hall.take_output("bob").text.contains("Day 1: ann asks Ash")
}

test "a player who stops reading is dropped, and their outbox stays bounded" {
  var hall = busy_hall()
  for _ in 0..200 { hall.type_line("ann", "rules") }
  output = hall.take_output("ann")
  expect output.is_last and output.text.ends_with("You fell too far behind.\n")
  expect output.text.size <= outboxes.max_size + 100
  expect not hall.take_output("bob").is_last
}

pub fn without_notices(text: Str) -> List<Text> {
  text.lines()
    .filter(line => not line.contains(" is here. ") and not line.ends_with(" has left."))
    .map(line => copy line)
}

// A hall, and all that each player has read from it.
data Readers { hall: Hall, heard: Map<Text, Text> = Map(), keep_up: Bool }

fn Readers.catch_up(edit self, name: Str) {
  output = @hall.take_output(name)
  expect not output.is_last
  @heard.get_or_insert(name, "").add(output.text)
}

// As in the server, a player's own output is taken before each thing that they do.
fn Readers.carry_out(edit self, step: Step) {
  for reader in names {
    if @keep_up or (reader == step.name() and step.action != :wait) { @catch_up(reader) }
  }

  @hall.carry_out(step)
}

// Before the step, the visitor leaves and joins this many times, if a game doesn't keep them out.
data Flood { visitor: u8, visits: Visits, then: Step }
type Visits = Int where 0 <= it <= 1000

fn heard_after(floods: [Flood], keep_up: Bool) -> List<List<Text>> {
  var readers = Readers { hall: Hall { turn_time: 1m }, keep_up }
  for name in names { _ = readers.hall.arrive(name) }
  for who in 0..3 {
    readers.carry_out(Step { who: u8(who), action: :join_attic })
  }

  with Random = FakeRandom.new() {
    for Flood { visitor, visits, then } in floods {
      for _ in 0..visits {
        readers.carry_out(Step { who: visitor, action: :leave })
        readers.carry_out(Step { who: visitor, action: :join_attic })
      }

      readers.carry_out(then)
    }
  }

  for name in names { readers.catch_up(name) }
  names.map(name => without_notices(readers.heard[name]))
}

test "whoever comes and goes, a player who's behind stays, and misses nothing but notices" (
  floods: [Flood; 6],
) {
  expect heard_after(floods, keep_up: false) == heard_after(floods, keep_up: true)
}

test "the reply to a player's own join isn't dropped to make room" {
  var hall = Hall { turn_time: 1m }, tx = Tx.for_test()
  _ = hall.arrive("ann")
  hall.type_line("ann", "join attic")
  hall.tell(edit tx, "ann", "x".repeat(outboxes.max_size))
  expect hall.take_output("ann").text.starts_with("ann is here.")
}

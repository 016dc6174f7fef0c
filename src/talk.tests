with Shared = hall.new(1m)

// Returns what a player has yet to be sent.
pub fn take_text(name: Str) -> Text {
  shared_state.change(Shared, (state, _) => state.take_output(name)).text
}

// Does what a connection does with a line, and returns the reply.
pub fn reply_to(name: Str, line: Str, limits: tasks.Limits = options.limits) -> Text {
  tasks.isolated(limits: limits, () => {
    run_command(name, line)
    take_text(name)
  })
}

pub fn arrive(name: Str) {
  expect shared_state.change(Shared, (state, _) => state.arrive(name))
}

// Each of these players waits in a room of their own. The rooms are opened in no particular order.
fn crowd_in(count: Int) {
  for i in 0..count {
    number = (i * 7919 % count).zero_pad(8)
    tasks.isolated(limits: options.limits, () => arrive("user{number}"))
    _ = reply_to("user{number}", "join room{number}")
  }
}

test "asking for the list of rooms is safe when there are 20,000 of them" {
  crowd_in(20_000)
  expect reply_to("user00000000", "rooms")
    .ends_with("room00000019: user00000019\n...and 19980 more.\n")
}

test "the list has the first 20 rooms in order, and counts the rest" {
  count = each(1, 19, 20, 21, 50)
  crowd_in(count)
  listed = List.filled_by(min(count, 20), i => "room{i.zero_pad(8)}: user{i.zero_pad(8)}\n")
  rest = if count > 20 { "...and {count - 20} more.\n" } else { "" }
  expect reply_to("user00000000", "rooms") == listed.join("") + rest
}

// A connection that goes over its memory limit is ended. So whatever grows with the crowd would, on
// a large enough server, cost a player their seat.
test "no command needs memory for each of the other players" {
  crowd_in(20_000)
  too_little_for_a_crowd = tasks.Limits { memory: 128 << 10 }
  arrive("ann")
  lines = [
    "join attic", "rooms", "help", "rules", "start", "ask a b lies", "pass", "log", "choose elm",
    "match 5", "choose elm", "finish", "match 5", "score", "choose elm", "start", "leave",
  ]
  for entry in commands.help.lines() {
    word = entry.cut(' ').0
    expect word == "quit" or lines.any(line => line.cut(' ').0 == word)
  }

  for line in lines {
    reply = reply_to("ann", line, too_little_for_a_crowd)
    expect reply != "" and not reply.starts_with("!")
  }
}

// Joins, and is gone without waiting for anything, like a connection that has closed already.
// Returns whether the room had a seat.
fn drop_in(name: Str) -> Bool {
  arrive(name)
  run_command(name, "join attic")
  reply = take_text(name)
  depart(name)
  reply.contains("{name} is here.")
}

// Takes a player's output as soon as there is any, until a line that begins with `last`.
fn keep_up(name: Str, last: Str) -> Text {
  var heard = ""
  while not heard.contains("\n{last}") {
    expect hall.output_signal(name)
      .wait_until(1m, () => shared_state.read(Shared, state => state.has_output(name)))
    output = shared_state.change(Shared, (state, _) => state.take_output(name))
    expect not output.is_last
    heard.add(output.text)
  }

  heard
}

test "a player who keeps up misses no notice when thousands of connections drop in at once" {
  arrive("vic")
  _ = reply_to("vic", "join attic")
  (heard, seated) = tasks.all(
    () => keep_up("vic", last: "The end."),
    () => {
      seated = tasks.map_index(3000, i => drop_in("stranger{i}"))
      shared_state.change(Shared, (state, tx) => state.tell(edit tx, "vic", "The end."))
      seated.count(had_seat => had_seat)
    },
  )

  expect seated > 0 and heard.count(" is here.") == seated and heard.count(" has left.") == seated
}

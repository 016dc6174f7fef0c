with Shared = hall.new(1m)

// Does what a connection does with a line, under a connection's limits, and returns the reply.
fn reply_to(name: Str, line: Str) -> Text {
  tasks.isolated(limits: options.limits, () => {
    run_command(name, line)
    shared_state.change(Shared, (state, _) => state.take_outbox(name)).text
  })
}

// Each of these players waits in a room of their own. The rooms are opened in no particular order.
fn crowd_in(count: Int) {
  for i in 0..count {
    number = (i * 7919 % count).zero_pad(8)
    name = "user{number}"
    expect shared_state.change(Shared, (state, _) => state.arrive(name))
    run_command(name, "join room{number}")
  }
}

test "asking for the list of rooms is safe when there are 20,000 of them" {
  crowd_in(20_000)
  expect reply_to("user00000000", "rooms")
    .ends_with("room00000019: user00000019\n...and 19980 more.\n")
}

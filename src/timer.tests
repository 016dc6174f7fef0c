import ./hall
import ./talk { arrive, reply_to, take_text }

const turn_time = 1m

with Shared = hall.new(turn_time)

fn overdue_at(now: MonotonicTime) -> List<Text> {
  shared_state.read(Shared, state => state.overdue_rooms(now))
}

test "a pass that comes in after the timer has found its room overdue still counts" {
  for name in ["ann", "bob"] {
    arrive(name)
    _ = reply_to(name, "join attic")
  }

  _ = reply_to("ann", "start")
  _ = take_text("bob")
  _ = tasks.sleep(turn_time + 1ms)
  expect overdue_at(Clock.monotonic()) == ["attic"]

  passed_at = Clock.monotonic()
  expect reply_to("ann", "pass") == "ann passes.\nIt's day 1, and bob's turn.\n"
  time_out("attic")
  expect take_text("ann") == ""
  expect take_text("bob")
    == "ann passes.\nIt's day 1, and your turn: ask, pass or choose. You have 4 turns left.\n"
  expect overdue_at(passed_at + turn_time - 1ms).is_empty()
  expect overdue_at(passed_at + turn_time + 1ms) == ["attic"]
}

// Who keeps their place when the server is full.
import server/scenarios { close, wait, write_bytes }
import ../hall { Shared }
import ./steps { gather, receive, send, sign_in, with_small_server }

type Seconds = Int where 0 <= it <= 55
type PieceSize = Int where 1 <= it <= 600

// Part of a line, which may make it too long, and the silence that follows.
data Piece { size: PieceSize, pause: Seconds }

fn expect_to_be_turned_away() {
  reply = write_bytes("newcomer", "", 1s)
  expect reply.bytes() == "The server is full. Try again later.\n" and reply.is_closed()
  close("newcomer")
}

test "a newcomer to a full server doesn't take the seat of a slow typist"
    with scenarios, Shared = hall.new(3m) {
  with_small_server(places: 64, () => {
    gather("x", ["ann", "bob"])
    _ = send("ann", "match 1")
    for i in 0..62 { sign_in("other{i}") }
    if each(false, true) {
      for (piece, pause) in [("ask ash ", 35s), ("whether ", 30s)] {
        _ = write_bytes("ann", piece, 0s)
        wait(pause)
      }
    } else {
      for key in "ask ash whether ".pad_end(35).bytes {
        _ = write_bytes("ann", [key], 0s)
        wait(2s)
      }
    }

    expect_to_be_turned_away()
    exchange = "Day 1: ann asks Ash whether Elm leads out.\n  Ash says "
    expect send("ann", "elm leads out").starts_with(exchange)
    expect receive("bob").contains(exchange)
  })
}

test "however a player with a name types, a full server turns each newcomer away" (
  pieces: [Piece; 6],
  is_playing: Bool,
) with scenarios, Shared = hall.new(3m) {
  with_small_server(places: 2, () => {
    for name in ["ann", "bob"] { sign_in(name) }
    if is_playing { _ = send("ann", "join attic\nstart") }
    for piece in pieces {
      expect not write_bytes("ann", " ".repeat(piece.size), 0s).is_closed()
      wait(Duration.from_seconds(piece.pause))
      expect_to_be_turned_away()
    }

    expect send("ann", "\nhelp").ends_with("disconnect\n")
    expect send("bob", "help").ends_with("disconnect\n")
  })
}

test "a full server still frees the place of a client with no name, or one that stops in mid-line"
    with scenarios, Shared = hall.new(3m) {
  with_small_server(places: 1, () => {
    _ = receive("nameless")
    wait(10s)
    sign_in("ann")
    _ = write_bytes("ann", "ask ash ", 0s)
    wait(61s)
    expect receive("ann") == "You took too long. Goodbye.\n"
    sign_in("bob")
  })
}

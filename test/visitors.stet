// Others join and leave a room as fast as they can on the built server, while a player in it reads
// 1 MB a second. That player has to keep their seat, and be sent all but the notices.
import tasks
import ./clients { Client }

const flood_time = 5s

// Sends the lines over and over, and reads the replies.
fn flood(edit visitor: Client, lines: Str) {
  until = Clock.monotonic() + flood_time
  while Clock.monotonic() < until {
    visitor.send("{lines.repeat(200)}help")
    _ = visitor.read_past("disconnect\n")
  }
}

// Reads 1 MB a second until `wanted` arrives, and returns every line that isn't a notice.
fn read_slowly(edit reader: Client, wanted: Str) -> Text {
  var kept = "", unread = replace(edit reader.unread, "")
  while not kept.contains(wanted) {
    bytes = reader.socket.next() else panic("the connection ended after: {kept}")
    _ = tasks.sleep(1us * bytes.size)
    unread.add(bytes.utf8_lossy())
    whole = (unread.find_last('\n') else -1) + 1
    for line in unread[..whole].lines() {
      if not line.contains(" is here. ") and not line.ends_with(" has left.") {
        kept.add("{line}\n")
      }
    }

    unread = copy unread[whole..]
  }

  kept
}

fn join(name: Str, room: Str) -> Client {
  var player = clients.sign_in(name)
  player.send("join {room}")
  _ = player.read_past("to begin.\n")
  player
}

fn flood_before_a_lead() {
  var cy = join("cy", "x"), vic = join("vic", "x")
  cy.send("match 1\nchoose ash")
  _ = vic.read_past("cy has chosen")
  vic.send("choose ash")
  _ = vic.read_past("the next game.\n")

  var players: List<Client> = [cy, vic]
  tasks.each(edit players, (seat, player) => {
    if seat == 1 {
      return check_opening(read_slowly(edit player, "turns left.\n"))
    }

    flood(edit player, "leave\njoin x\n")
    player.send("start")
  })
}

fn check_opening(opening: Str) {
  fact = opening.cut_text("Only you know: On day ").1?.cut('\n').0 else panic("no fact: {opening}")
  wanted = """
    Round 1 of 1, led by vic.
    A new game begins. Order of turns: vic, cy.
    Each turn has a limit of 180s. Type `rules` for how to ask.
    Only you know: On day {fact}
    It's day 1, and your turn: ask, pass or choose. You have 4 turns left.
    """
  if opening != "{wanted}\n" { panic("wrong opening: {opening}") }
}

fn flood_an_open_room() {
  var waiter = join("di", "lobby")
  (heard, _) = tasks.all(
    () => read_slowly(edit waiter, "turns left.\n"),
    () => {
      tasks.each_index(3, number => {
        var stranger = clients.sign_in("stranger{number}")
        flood(edit stranger, "join lobby\nleave\n")
      })

      join("ed", "lobby").send("start")
    },
  )

  if not heard.starts_with("A new game begins. Order of turns: di, ed.\n") {
    panic("wrong opening: {heard}")
  }
}

fn main() {
  clients.with_server(() => { _ = tasks.all(flood_before_a_lead, flood_an_open_room) })
}

// Plays the longest possible match, of the largest games, in many rooms at once on the built
// server. As many other rooms finish theirs a round early.
import tasks
import ./clients { Client, player_count }

const room_count = 20
const game_count = 5 * player_count

// If Elm does lead out, this shows it to everyone, so they share the win and score 2 each.
const last_question = "ask a a says e leads out"

fn play(room: Int, finishes_early: Bool) {
  var players = clients.fill_room(room), total = 0
  for game in 0..game_count {
    players[0].send(if game == 0 { "match 5" } else { "start" })
    clients.ask_every_question(edit players, last_question, leader: game % player_count)
    for player in players { player.send("choose elm") }
    if players[0].read_past("The cycles were").contains("Elm's door leads out.") { total += 2 }

    totals = List.filled_by(player_count, seat => "r{room}p{seat} {total}").join(", ")
    last_words = if game < game_count - 1 {
      "the next game.\n"
    } else if total > 0 {
      "share the match!\n"
    } else {
      "Nobody wins the match.\n"
    }

    for edit player in players {
      ending = player.read_past(last_words)
      if not ending.contains("\nTotals: {totals}.\n") { panic("wrong ending: {ending}") }
    }

    if finishes_early and game + 1 == game_count - player_count {
      return finish(room, edit players, totals)
    }
  }
}

fn finish(room: Int, edit players: List<Client>, totals: Str) {
  players[0].send("finish")
  for edit player in players {
    news = player.read_past("\nTotals: {totals}.\n")
    if news != "r{room}p0 finishes the match." { panic("wrong finish: {news}") }
    outcome = player.read_past("\n")
    wanted = if totals.ends_with(" 0") { "Nobody wins the match." } else { "share the match!" }
    if not outcome.ends_with(wanted) { panic("wrong outcome: {outcome}") }
  }
}

fn main() {
  clients.with_server(() => {
    _ = tasks.map_index(2 * room_count, room => play(room, finishes_early: room >= room_count))
  })
}

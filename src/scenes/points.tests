// A match's points and totals.
import server/scenarios { close, wait }
import ./fixed_games { play_fixed_game, start_fixed_duel, start_fixed_match }
import ./steps { open_question, receive, send, veiled_question, with_server }

test "a match's game ends with points and totals, and the next waits for a start" with scenarios {
  with_server(() => {
    play_fixed_game()
    wait(1h)
    expect receive("ann") == ""
    expect send("cy", "start")
      .starts_with("Round 1 of 1, led by bob.\nA new game begins. Order of turns: bob, cy, ann.\n")
  })
}

test "a player who disconnects after choosing still scores, and is marked as away" with scenarios {
  with_server(() => {
    start_fixed_match()
    _ = send("ann", "{veiled_question}\nchoose elm")
    close("ann")
    _ = send("bob", "{open_question}\nchoose elm")
    expect send("cy", "choose ash")
      .contains("\nPoints: ann 5, bob 1, cy 0.\nTotals: ann 5 (away), bob 1, cy 0.\n")
  })
}

test "a rival who is in the dark is worth a point, whether they stay or leave" with scenarios {
  with_server(() => {
    start_fixed_duel()
    lines = each("leave", "quit", "choose ash\nleave", "choose ash", "")
    if lines == "" { close("bob") } else { _ = send("bob", lines) }
    expect send("ann", veiled_question).contains("Ash says NO.")
    ending = send("ann", "choose elm")
    expect ending.contains("\nPoints: ann 4, bob 0.\n")

    evidence = if lines == "choose ash" { "ABCDE" } else { "gone " }
    expect ending.contains("\nafter day 1   ....E  {evidence}  ABCDE\n")
    choice = if lines.starts_with("choose") {
      "chose Ash on day 1: the wrong door"
    } else {
      "didn't choose"
    }

    expect ending.contains("\nbob never had enough evidence, and {choice}.\n")
  })
}

test "a rival who left isn't in the dark if they would have known" with scenarios {
  with_server(() => {
    start_fixed_duel()
    _ = send("bob", "leave")
    expect send("ann", open_question).contains("Ash says YES.")
    ending = send("ann", "choose elm")
    expect ending.contains("\nPoints: ann 2, bob 0.\n")
    expect ending.contains("\nbob never had enough evidence, and didn't choose.\n")
  })
}

test "score shows just the caller the totals, without the game that's under way" with scenarios {
  with_server(() => {
    start_fixed_match()
    _ = send("ann", "{veiled_question}\nchoose elm")
    _ = receive("bob")
    expect send("ann", "score") == "Totals: ann 0, bob 0, cy 0.\n"
    expect receive("bob") == ""
  })
}

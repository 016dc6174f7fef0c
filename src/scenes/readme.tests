// The game that README.md shows a newcomer.
import server/scenarios
import ./fixed_games { fix_next_game }
import ./steps { receive, send, with_server }

const readme: [u8] = embed "../../README.md"

test "the README's first game runs as shown" with scenarios {
  with_server(() => {
    text = readme.utf8_lossy()
    shown = text.cut_text("```text\n").1?.cut_text("```").0 else panic("the README has no example")
    fix_next_game()
    var played = receive("ann")
    for line in shown.lines() {
      if line.strip_prefix("> ") is some(typed) { played.add("{line}\n{send("ann", typed)}") }
    }

    expect played == shown
  })
}

import ./keepers { Cycle }
import ./statements { Speaker, Topic }

fn clue(speakers: [(Keeper, Int)], take topic: Topic, is_true: Bool) -> Clue {
  nesting = speakers.map(((keeper, day)) => Speaker { keeper, day })
  Clue { statement: Statement { speakers: nesting, topic }, is_true }
}

fn doors_left(clues: [Clue]) -> List<Text> {
  possible_exits(clues).map(doors => doors.map(door => door.initial).join(""))
}

test "an answer means something only to those who know whether the keeper lied" {
  answer = clue([(:ash, 1)], :leads_out([:birch, :elm]), false)
  expect doors_left([answer]) == ["ABCDE", "ABCDE"]
  expect doors_left([clue([], :lies(:ash, 1), true), answer]) == ["ABCDE", "ABCDE", "BE"]
}

test "a listener learns from two answers that hide behind the same lie" {
  first = clue([(:ash, 1)], :leads_out([:birch]), true)
  second = clue([(:ash, 7)], :leads_out([:cedar]), false)
  expect doors_left([first, second]) == ["ABCDE", "ABCDE", "BC"]
}

test "no keeper lies three days running" {
  lies = [1, 2].map(day => clue([], :lies(:ash, day), true))
  expect doors_left([lies[0], lies[1], clue([(:ash, 3)], :leads_out([:elm]), true)]).last() == "E"
}

test "no two keepers share a cycle" {
  // Only LLT begins with two lies. That's Ash's, so if Birch lies on day 1, it isn't on day 2.
  lies: List<Clue> = [
    clue([], :lies(:ash, 1), true),
    clue([], :lies(:ash, 2), true),
    clue([], :lies(:birch, 1), true),
  ]
  expect doors_left(lies + [clue([(:birch, 2)], :leads_out([:elm]), true)]).last() == "E"
}

test "there are 33,600 arrangements" {
  assignments = List.filled_by(keepers.assignment_count, number => keepers.cycles_of(number))
  expect Set.of(assignments.filter(cycles => keepers.are_different(cycles))).size * 5 == 33_600
}

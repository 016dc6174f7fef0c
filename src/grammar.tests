// Reads a question on day 3, and words it again.
fn reworded(text: Str) -> Text {
  question = parse_question(text, 3)
  "{question.keeper.title}: {wording(question.inner.speakers, question.inner.topic)}"
}

expect reworded("ash whether elm leads out") == "Ash: Elm leads out"
expect reworded("a b or e or b leads out") == "Ash: Birch or Elm leads out"
expect reworded("dogwood, if cedar lies?") == "Dogwood: Cedar lies on day 3"
expect reworded("elm whether cedar will lie tomorrow") == "Elm: Cedar lies on day 4"

expect reworded("ash whether birch would say cedar said yesterday that elm leads out")
  == "Ash: Birch would say on day 3 that Cedar would say on day 2 that Elm leads out"

// The inner "yesterday" is still the asker's.
expect reworded("a b said yesterday c lied yesterday")
  == "Ash: Birch would say on day 2 that Cedar lies on day 2"

test "a question that's cut short or runs on is refused" {
  text = each([
    "",
    "oak whether elm leads out",
    "ash",
    "ash whether elm",
    "ash whether elm leads",
    "ash whether elm or leads out",
    "ash whether elm or ash lies",
    "ash whether elm says",
    "ash whether elm lies on",
    "ash whether elm lies on day",
    "ash whether elm lies on day two",
    "ash whether elm lies on day 1.5",
    "ash whether elm lies on day 99999999999999999999",
    "ash whether elm leads out yesterday",
  ])
  expect parse_question(text, 3) fails :expected(_)
}

test "nesting has a limit" {
  expect parse_question("a {"b says ".repeat(4)}c lies", 1).inner.speakers.size == 4
  expect parse_question("a {"b says ".repeat(5)}c lies", 1) fails :too_deep
}

test "what everyone hears reads back as the same question" (question: Question, today: u8) {
  speakers = question.inner.speakers.first_items(max_nesting)
  topic: Topic = match question.inner.topic {
    :leads_out(doors) => :leads_out(Set.of(doors + [question.keeper]).keys())
    :lies(keeper, day) => :lies(keeper, day)
  }

  text = "{question.keeper.title} whether {wording(speakers, topic)}.".lower_ascii()
  expect parse_question(text, today)
    == Question { keeper: question.keeper, inner: Statement { speakers: copy speakers, topic } }
}

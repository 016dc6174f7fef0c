// What a player has yet to be sent, and what becomes of it when they fall behind.

pub const max_size = 64 << 10

// If `is_last` is set, the player's connection ends after this text.
pub data Output { text: Text, is_last: Bool }

// Lines in a row that are all notices, or all something else.
data Run { text: Text, is_notice: Bool }

pub type Outbox { runs: List<Run> = [], is_closed: Bool = false }
  // The extra byte is the last newline, which is added after its text has been found to fit.
  claim @runs.sum(run => run.text.size) <= max_size + 1

spec fn Outbox.everything(self) -> [u8] { @runs.flat_map(run => run.text.bytes) }

spec fn Outbox.all_but_notices(self) -> [u8] {
  @runs.filter(run => not run.is_notice).flat_map(run => run.text.bytes)
}

pub fn Outbox.new() -> Outbox { Outbox {} }

pub fn Outbox.is_empty(self) -> Bool { @runs.is_empty() and not @is_closed }

fn Outbox.has_room_for(self, text: Str) -> Bool {
  claim result == (@everything().size + text.size <= max_size)

  proof sizes_add_up(@runs)
  @runs.sum(run => run.text.size) + text.size <= max_size
}

proof fn sizes_add_up(runs: [Run]) {
  claim runs.flat_map(run => run.text.bytes).size == runs.sum(run => run.text.size)

  if not runs.is_empty() { sizes_add_up(runs[..runs.size - 1]) }
}

// Queues one or more lines. `text` has no final newline. Anybody can cause notices without limit,
// so a full outbox gives those up, and only the rest can close it.
pub fn Outbox.add(edit self, text: Str, is_notice: Bool) {
  // A notice never disconnects a player, or costs them anything but notices.
  claim if is_notice {
    @is_closed == old @is_closed and @all_but_notices() == (old self).all_but_notices()
  }

  // Other output disconnects them exactly when over 64 KB of it would be waiting.
  claim if not is_notice and not old @is_closed {
    @is_closed == ((old self).all_but_notices().size + text.size > 65_536)
      and if not @is_closed {
        @all_but_notices() == (old self).all_but_notices() + text.bytes + ['\n']
      }
  }

  // Nothing is missed until then.
  claim if not old @is_closed and (old self).everything().size + text.size <= 65_536 {
    @everything() == (old self).everything() + text.bytes + ['\n']
  }

  if @is_closed { return }
  if not @has_room_for(text) { @runs.retain(run => not run.is_notice) }
  proof notices_only_add(@runs)
  if @has_room_for(text) { @append(text, is_notice) } else { @is_closed = not is_notice }
}

// A flood of notices stays one run, since every change to the hall copies the outbox.
fn Outbox.append(edit self, text: Str, is_notice: Bool) {
  proved require @has_room_for(text)
  claim @is_closed == old @is_closed
  claim @everything() == (old self).everything() + text.bytes + ['\n']
  claim if is_notice { @all_but_notices() == (old self).all_but_notices() }
  claim if not is_notice {
    @all_but_notices() == (old self).all_but_notices() + text.bytes + ['\n']
  }

  var run = Run { text: "", is_notice }
  if @runs.last()?.is_notice == is_notice { run = @runs.remove(@runs.size - 1) }
  run.text.add("{text}\n")
  @runs.push(run)
}

proof fn notices_only_add(runs: [Run]) {
  claim runs.filter(run => not run.is_notice).flat_map(run => run.text.bytes).size
    <= runs.flat_map(run => run.text.bytes).size

  if not runs.is_empty() { notices_only_add(runs[..runs.size - 1]) }
}

pub fn Outbox.output(self) -> Output {
  claim result.is_last == @is_closed and result.text.bytes.starts_with(@everything())

  var text = @runs.map(run => run.text).join("")
  if @is_closed { text.add("You fell too far behind.\n") }
  Output { text, is_last: @is_closed }
}

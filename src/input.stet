// Standard input, as lines that arrive while other things are going on.
import io
import streams
import system
import tasks

const chunk_bytes = 64 << 10

// The input counts as caught up with once it has been silent for this long.
const quiet = 10ms

pub type Input {
  unread: List<u8> = [],
  lines: streams.LineReader,
  pub readonly has_ended: Bool = false,
}

pub fn Input.new() -> Input { Input { lines: streams.LineReader.new(system.no_limit) } }

pub fn Input.line_count(self) -> Int { @lines.number }

// Waits for more input, as one side of a race. Pass the result to `accept`.
pub fn wait(has_ended: Bool) -> Stdin.read {
  if not has_ended { return Stdin.read(chunk_bytes) }
  _ = tasks.sleep(forever)
  :canceled
}

pub fn Input.accept(edit self, read: Stdin.read) {
  match read {
    :ok(bytes) => @unread.extend(bytes)
    :closed => @has_ended = true
    :timed_out | :canceled => {}
    :failed(cause) => fail io.Error { path: "standard input", reason: cause }
    :malformed => fail NoAnswer {}
  }
}

// Reads all that has arrived, and passes on each whole line with its number.
pub fn Input.catch_up(edit self, handle: fn(Int, [u8])) {
  began = Clock.monotonic()
  while not @has_ended {
    read = tasks.limit_waits(quiet, () => Stdin.read(chunk_bytes))
    @accept(read)
    if read is :timed_out { break }

    // Input that never falls silent mustn't hold the packets up. A short read has left no backlog.
    if read is :ok(bytes) and bytes.size < chunk_bytes and Clock.monotonic() - began > 1s { break }
  }

  while @lines.next_from_buffer(edit @unread, @has_ended) { handle(@lines.number, @lines.line()) }
}

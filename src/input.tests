import sim

// Input that fills every read, a little slowly, and then has one more line.
shared type Backlog { chunks: Int }

Backlog is Stdin {
  fn read(edit self, max_bytes: Int) -> Stdin.read {
    @chunks -= 1
    if @chunks < 0 { return :closed }
    Sim.delay(8)
    line = if @chunks == 0 { copy "last" } else { " ".repeat(max_bytes - 1) }
    :ok(copy "{line}\n".bytes)
  }

  fn read_into(self, edit _into: [u8]) -> Stdin.read_into { panic("only read is used") }
  fn open_file(self) -> Stdin.open_file { :stream }
  fn stat_file(self) -> Stdin.stat_file { :stream }
}

// A draft at the back of it may have overtaken a packet.
test "a backlog is read to its end, however long that takes" with Stdin = Backlog { chunks: 150 } {
  var input = Input.new(), last = ""
  input.catch_up((number, line) => last = "{number} {line.utf8_lossy().trim()}")
  expect last == "150 last"
}

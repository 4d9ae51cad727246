// The event loop. It waits for input, for the helpers and for the clock, all at once.
import clock
import io
import json { Json }
import tasks
import ./board { Board, Packet, Slot }
import ./events
import ./folder { Folder }
import ./helpers { Formatter, Helpers, Outcome }
import ./holding { PacketNumber }
import ./input { Input }
import ./marks
import ./outdated
import ./planner { Planner, Policy }

pub data Settings { policy: Policy, formatter: Formatter, extension: Text }

// A line of output.
type Notice = packet(Delivery) | saved(Progress)

// How many lines of this run's input have been dealt with for good.
data Progress { lines: Int }

data Delivery {
  packet: PacketNumber,
  person: Text,
  file: Text,
  scenes: List<Text>,
  rush: Bool,
  resend: Bool,
}

Notice is Json { tag = :member("type") }

type Worker {
  folder: Folder,
  extension: Text,
  board: Board,
  planner: Planner,
  helpers: Helpers,
  input: Input,
  began: Moment,
  refused_lines: Int = 0,
}

// Works until the input has ended and all that's owed has been sent, or until the task is canceled.
// Returns how many lines were refused.
pub fn run(take folder: Folder, settings: Settings) -> Int {
  claim never uses Stdout except [Worker.publish]
  claim never uses Board.record_sent except [Worker.send]

  // The worker removes no file. It writes only through a folder that's open, and never by a path,
  // which could lead to another.
  claim never uses files except [
    files.read,
    io.Folder.save,
    io.Folder.save_new,
    io.Folder.make_folders,
    Helpers.start,
  ]

  // Of those, only `save` can write over a file, and it's kept for the board and the list.
  claim never uses io.Folder.save except [Folder.save_board, Folder.save_outdated]

  saved = folder.load_board()
  folder.save_outdated(outdated.report(saved))
  var worker = Worker {
    folder,
    extension: settings.extension,
    board: saved,
    planner: Planner.new(settings.policy),
    helpers: Helpers.new(settings.formatter),
    input: Input.new(),
    began: Clock.now(),
  }

  // After a crash, or if an older board was put back, there are packets that it doesn't know of.
  if worker.folder.last_packet() is some(number) { worker.board.skip_past(number) }

  // What an earlier run left unsent has waited for an unknown time, so it waits no longer.
  worker.board.make_unannounced_due()
  worker.planner.hurry(worker.board, worker.began)
  loop {
    // A signal doesn't cut a round short.
    wake_at = tasks.uncanceled(forever, () => worker.round())
    if tasks.is_canceled() or (worker.input.has_ended and worker.helpers.is_idle()) { break }
    worker.wait(wake_at)
  }

  worker.helpers.stop_all()

  // Without this, the next run would announce the last packets again.
  tasks.uncanceled(forever, () => worker.folder.save_board(worker.board))
  worker.refused_lines
}

fn Worker.wait(edit self, wake_at: Moment?) {
  has_ended = @input.has_ended
  (_, read, _) =
    tasks.race(() => @helpers.wait(), () => input.wait(has_ended), () => sleep_until(wake_at))

  @input.accept(read)
}

fn sleep_until(wake_at: Moment?) {
  if wake_at is some(at) { _ = clock.sleep_until(at) } else { _ = tasks.sleep(forever) }
}

// Deals with all that has happened, and returns when the next round is due, if one is.
fn Worker.round(edit self) -> Moment? {
  claim before Board.record_announced(_) { Worker.publish returned _ }

  // The input comes first. Any draft that arrived before a helper finished is then on the board by
  // the time that the helper's packet is looked at.
  lines_before = @input.line_count()
  @read_input()
  now = Clock.now()
  for number in @planner.drop_overtaken(@board) { @helpers.stop(number) }

  var notices = List<Notice>()
  if @input.line_count() > lines_before {
    notices.push(:saved(Progress { lines: @input.line_count() }))
  }

  for (number, outcome) in @helpers.take_finished() {
    packet = @planner.finish(@board, number) else continue
    @send(packet, outcome, now)
    notices.push(@delivery(number, now, resend: false))
  }

  if @input.has_ended {
    @planner.hurry(@board, now)

    // The repeats that were due at the start still go, or short runs would never make any.
    @planner.end_repeats(after: @began)
  }

  plan = @planner.plan(edit @board, now, @helpers.free(), file => @folder.has_packet(file))
  for packet in plan.started { @helpers.start(packet.number, marks.packet_text(packet)) }
  for number in plan.resent { notices.push(@delivery(number, now, resend: true)) }

  if not notices.is_empty() {
    @publish(notices)
    @board.record_announced()
  }

  plan.wake_at
}

fn Worker.read_input(edit self) {
  @input.catch_up((number, line) => {
    if line.trim().is_empty() { return }
    events.parse(line).apply_to(edit @board) catch e {
      @refused_lines += 1
      match e {
        json.Error(problem) => Log.line("line {number}: {problem}")
        board.Refusal(refusal) => Log.line("line {number}: {refusal.message}")
      }
    }
  })
}

fn Worker.send(edit self, packet: Packet, outcome: Outcome, now: Moment) {
  proved require @board.is_current(packet)

  // It counts as sent only once its pages are in the file that the record names.
  claim before Board.record_sent(_, recorded, name, _) {
    recorded == packet
      and last Folder.save_packet(_, number, _, saved) returned file
      and file == name
      and number == packet.number
      and match outcome {
        :formatted(pages) => saved == pages
        :failed(_) => saved == marks.packet_text(packet).bytes
      }
  }

  claim if succeeds { Board.record_sent called }

  file = match outcome {
    :formatted(pages) => @folder.save_packet(packet.number, @extension, pages)
    :failed(reason) => {
      // Plain pages are better than none, and another try might fail in the same way.
      Log.line("packet {packet.number} goes as plain text, because the formatter {reason}")
      @folder.save_packet(packet.number, "txt", marks.packet_text(packet))
    }
  }

  @board.record_sent(packet, file, now)
}

fn Worker.delivery(self, packet: PacketNumber, now: Moment, resend: Bool) -> Notice {
  // The line says what the board records, and it's a rush if any one of the scenes is.
  claim result is :packet(line)
    and @board.dispatches.get(packet) is some(record)
    and line.packet == packet
    and line.resend == resend
    and line.person == record.person
    and line.file == record.file
    and line.scenes == record.scenes
    and line.rush == record.scenes.any(
      scene => @planner.policy.is_rush(@board.needed_at(Slot { person: record.person, scene }), now)
    )

  board.Dispatch { person, scenes, file, .. } = @board.dispatches[packet]
  rush = scenes.any(scene => @planner.policy.is_rush(@board.needed_at(Slot { person, scene }), now))
  :packet(Delivery { packet, person, file, scenes, rush, resend })
}

// The board is saved first. After a crash it may then show a packet that never left, which the
// next run resends at once, but it can't miss one that did, whose holder would never hear of a cut.
fn Worker.publish(self, notices: [Notice]) {
  claim before io.write_stdout(_) { Folder.save_board(_, @board) returned _ }
  claim before io.write_stdout(_) {
    last Folder.save_outdated(_, list) returned _ and list == outdated.report(@board)
  }

  claim if succeeds { io.write_stdout.calls.size == notices.size }

  @folder.save_board(@board)
  @folder.save_outdated(outdated.report(@board))
  for notice in notices { io.write_stdout("{json.encode(notice)}\n") }
}

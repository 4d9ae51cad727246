// The worker's folder. Nothing else touches files.
import bytes
import crc
import error
import file_details
import io
import ./board { Board }
import ./holding { PacketNumber }

// `top` stays the folder that was opened, wherever `path` comes to lead. The lock keeps out a
// second worker, which would give its packets the same numbers.
pub type Folder { path: Path, top: io.Folder, lock: io.Lock }

pub fn Folder.open(path: Path) -> Folder {
  top = io.Folder.open_or_create(path)
  lock = top.lock(0s) catch io.Error { reason: :busy, .. } {
    fail error.other("another worker is using the folder")
  }

  folder = Folder { path, top, lock }
  folder.top.make_folders(folder.resolve_unless_moved("packets"))
  folder
}

fn Folder.has_moved(self) -> Bool {
  not (io.stat(@path) is some(there) and @top.stat() is some(own) and there.is_same_file(own))
}

// Follows any links in the name, which `top` wouldn't. Every read and write begins here, so this is
// what stops a worker whose folder has moved. Whatever reads the output would still look at `path`,
// and pass on another episode's packets.
fn Folder.resolve_unless_moved(self, name: Str) -> Text {
  if @has_moved() { fail error.other("the folder has been moved or replaced") }
  file_details.resolve_inside_text(@path, name, :follow)
}

// The board's file begins with a checksum, since a damaged board may still decode.
fn encode(state: Board) -> List<u8> {
  body = bytes.encode(state)
  concat([crc.crc32(0, body).be_bytes(), body])
}

fn decode(saved: [u8]) -> Board? {
  checksum = try saved.be32(0)
  if crc.crc32(0, saved[4..]) != checksum { return none }
  bytes.try_decode<Board>(saved[4..])
}

pub proof fn board_reads_back(state: Board) { claim decode(encode(state)) == state }

// The number in a name such as "12.pdf". No run could reach one that's too large for a Size.
fn packet_number(name: Str) -> Size? {
  (stem, some(_)) = name.cut_last('.') else return none
  Size.of(try stem.parse_digits(10))
}

// The highest number that a packet's file has.
pub fn Folder.last_packet(self) -> Size? {
  @top.list_names(@resolve_unless_moved("packets")).filter_map(name => packet_number(name)).max()
}

pub fn Folder.load_board(self) -> Board {
  // A board that can't be read is never taken for an empty one, and nor is one that's been lost.
  claim if succeeds {
    (io.Folder.read failed io.Error { reason: :missing, .. } and Folder.last_packet returned none)
      or any io.Folder.read(_, _, _) returned contents { decode(contents) == result }
  }

  name = @resolve_unless_moved("board")
  saved = @top.read(name) catch io.Error { reason: :missing, .. } {
    // No crash leaves packets alone, since news is saved before any packet that's made from it.
    if @last_packet() is not none {
      fail error.other("the folder has packets, but its file \"board\" is missing")
    }

    return Board.new()
  }

  decode(saved) else fail error.other("the folder's file \"board\" is damaged")
}

pub fn Folder.save_board(self, state: Board) {
  claim if succeeds {
    any io.Folder.save(_, _, saved, _, _) returned _ { saved == encode(state) }
  }

  @top.save(@resolve_unless_moved("board"), encode(state))
}

// Returns the file's name inside the folder.
pub fn Folder.save_packet(self, number: PacketNumber, extension: Str, pages: [u8]) -> Text {
  claim if succeeds {
    any io.Folder.save_new(_, _, saved, _, _) returned _ { saved == pages }
  }

  // Somebody may have moved all the packets away, folder and all.
  packets = @resolve_unless_moved("packets")
  if not @top.exists(packets) { @top.make_folders(packets) }

  name = "{number}.{extension}"
  @top.save_new("{packets}/{name}", pages)
  "packets/{name}"
}

// `file` is a name that `save_packet` returned. One that can't be reached is as good as gone, and
// if the whole folder is at fault, saving the new packet will say so.
pub fn Folder.has_packet(self, file: Str) -> Bool {
  found = @top.stat(@resolve_unless_moved(file)) catch _ { return false }
  found?.kind == :file
}

pub fn Folder.save_outdated(self, report: Str) {
  claim if succeeds {
    any io.Folder.save(_, _, saved, _, _) returned _ { saved == report.bytes }
  }

  @top.save(@resolve_unless_moved("outdated.txt"), report)
}

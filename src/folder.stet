// The worker's folder. Nothing else touches files.
import bytes
import crc
import error
import file_details
import io
import ./board { Board }
import ./holding { PacketNumber }

// The lock keeps out a second worker, which would give its packets the same numbers.
pub type Folder { top: Path, lock: io.Lock }

pub fn Folder.open(top: Path) -> Folder {
  io.make_folders("{top}/packets")
  lock = io.lock("{top}/", 0s) catch io.Error { reason: :busy, .. } {
    fail error.other("another worker is using the folder")
  }

  Folder { top, lock }
}

// The board's file begins with a checksum, since a damaged board may still decode.
fn encode(state: Board) -> List<u8> {
  body = bytes.encode(state)
  concat([crc.crc32(0, body).be_bytes(), body])
}

fn decode(saved: [u8]) -> Board? {
  checksum = try saved.be32(0)
  if crc.crc32(0, saved[4..]) != checksum { return none }
  bytes.try_decode<Board>(saved[4..])
}

pub proof fn board_reads_back(state: Board) { claim decode(encode(state)) == state }

// The number in a name such as "12.pdf". No run could reach one that's too large for a Size.
fn packet_number(name: Str) -> Size? {
  (stem, some(_)) = name.cut_last('.') else return none
  Size.of(try stem.parse_digits(10))
}

// The highest number that a packet's file has.
pub fn Folder.last_packet(self) -> Size? {
  io.list_names("{@top}/packets").filter_map(name => packet_number(name)).max()
}

pub fn Folder.load_board(self) -> Board {
  // A board that can't be read is never taken for an empty one, and nor is one that's been lost.
  claim if succeeds {
    (io.read failed io.Error { reason: :missing, .. } and Folder.last_packet returned none)
      or any io.read(_, _) returned contents { decode(contents) == result }
  }

  saved = io.read("{@top}/board") catch io.Error { reason: :missing, .. } {
    // No crash leaves packets alone, since news is saved before any packet that's made from it.
    if @last_packet() is not none {
      fail error.other("the folder has packets, but its file \"board\" is missing")
    }

    return Board.new()
  }

  decode(saved) else fail error.other("the folder's file \"board\" is damaged")
}

pub fn Folder.save_board(self, state: Board) {
  claim if succeeds {
    any io.save(_, saved, _) returned _ { saved == encode(state) }
  }

  io.save("{@top}/board", encode(state))
}

// Returns the file's name inside the folder.
pub fn Folder.save_packet(self, number: PacketNumber, extension: Str, pages: [u8]) -> Text {
  claim if succeeds {
    any io.save_new(_, saved, _) returned _ { saved == pages }
  }

  // Somebody may have moved all the packets away, folder and all.
  if not io.exists("{@top}/packets") { file_details.make_folder("{@top}/packets", 0o777) }

  name = "{number}.{extension}"
  io.save_new("{@top}/packets/{name}", pages)
  "packets/{name}"
}

// `file` is a name that `save_packet` returned. One that can't be reached is as good as gone, and
// if the whole folder is at fault, saving the new packet will say so.
pub fn Folder.has_packet(self, file: Str) -> Bool {
  found = io.stat("{@top}/packets/{file.trim_prefix("packets/")}") catch _ { return false }
  found?.kind == :file
}

pub fn Folder.save_outdated(self, report: Str) {
  claim if succeeds {
    any io.save(_, saved, _) returned _ { saved == report.bytes }
  }

  io.save("{@top}/outdated.txt", report)
}

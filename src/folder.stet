// The worker's folder. Nothing else touches files.
import io
import ./holding { PacketNumber }

pub type Folder { top: Path }

pub fn Folder.create(top: Path) -> Folder {
  io.make_folders("{top}/packets")
  Folder { top }
}

// Returns the file's name inside the folder.
pub fn Folder.save_packet(self, number: PacketNumber, extension: Str, pages: [u8]) -> Text {
  name = "{number}.{extension}"
  io.save("{@top}/packets/{name}", pages)
  "packets/{name}"
}

pub fn Folder.save_outdated(self, report: Str) {
  io.save("{@top}/outdated.txt", report, durable: false)
}

// The register's files on disk.
import io
import ./register { Sheet, Sheets }
import ./schedule { Register }

fn path_of(folder: Path, sheet: Sheet) -> Path { "{folder}/{sheet.file_name}" }

pub fn read(folder: Path) -> Register {
  register.parse(Sheets {
    retention: io.read_text(path_of(folder, :retention)),
    contracts: io.read_text(path_of(folder, :contracts)),
    amendments: io.read_text(path_of(folder, :amendments)),
    holds: io.read_text(path_of(folder, :holds)),
  })
}

// The file that a drive is kept in.
import io
import ./drive { Drive }
import ./drive_reader

// Returns none if the file doesn't exist yet.
pub fn open(path: Path) -> Drive? {
  stat = try io.stat(path)

  // A pipe or a device might never end.
  if stat.kind is not :file | :folder { fail io.error(path, :not_file) }
  drive_reader.parse(io.read(path))
}

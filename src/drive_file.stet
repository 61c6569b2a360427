// The file that a drive is kept in.
import file_changes { Snapshot }
import file_details
import io
import ./drive { Drive }
import ./drive_reader

pub type DriveFile {
  path: Path,
  name: Text,  // as the user would write it
  // What this run last read from the file or saved to it. It's frozen since it's part of the App,
  // which is copied at every tick.
  known: Frozen<Snapshot> = Frozen.of(Snapshot { bytes: none }),
}

// There's no drive if the file doesn't exist yet.
pub fn open(take path: Path, take name: Text) -> (DriveFile, Drive?) {
  claim never uses files except [files.read]

  // All that this run knows of the file is what it read there.
  claim if succeeds and result.0.known.bytes is some(known) {
    any io.read(_, _) returned contents { contents == known }
  }

  stat = io.stat(path) else return (DriveFile { path, name }, none)

  // A pipe or a device might never end.
  if stat.kind is not :file | :folder { fail io.error(path, :not_file) }
  contents = io.read(path)
  drive = drive_reader.parse(contents)
  (DriveFile { path, name, known: Frozen.of(Snapshot { bytes: contents }) }, drive)
}

// Saves to `file` if it can, and otherwise to a new one. Returns the one that it saved to, and what
// to tell the user.
pub fn save(file: DriveFile?, drive: Drive) -> (DriveFile, Text) {
  // It only writes in two ways, each of which writes a whole file or nothing.
  claim never uses files except [files.read, io.save_new, Snapshot.replace_if_unchanged]

  // The only contents that it offers to replace are those that this run last opened or saved.
  claim before Snapshot.replace_if_unchanged(expected, _, _, _) {
    expected.bytes is none or (file is some(own) and expected.bytes == own.known.bytes)
  }

  // It succeeds only if the drive's text was written, and that's then what this run knows.
  claim if succeeds {
    result.0.known.bytes is some(text)
      and text == drive.to_text().bytes
      and ((any io.save_new(_, written, _) returned _ { written == text })
        or any Snapshot.replace_if_unchanged(_, _, written, _) returned _ { written == text })
  }

  contents = drive.to_text().into_bytes()
  known = Frozen.of(Snapshot { bytes: contents })
  var news = ""
  if file is some(own) {
    if own.write(contents) { return (DriveFile { ..own, known }, "Saved to {own.name}.") }
    news = "Left {own.name} alone. "
  }

  var number = 1
  while not write_if_unused(numbered_path(number), contents) { number += 1 }
  path = numbered_path(number)

  // Stet begins a path that has data in it with "./", which the user wouldn't write.
  name: Text = path.display().trim_prefix("./")
  (DriveFile { path, name, known }, "{news}Saved to {name}.")
}

fn numbered_path(number: Int) -> Path { "drive-{number}.fences" }

// Whether this run has opened or saved the file, and can't now read those same bytes there.
pub fn DriveFile.has_changed(self) -> Bool {
  claim never uses files except [file_details.open_regular_file, io.File.read_all]
  claim before file_details.open_regular_file(path) { path == @path }
  claim if @known.bytes is some(known) {
    result == not any io.File.read_all(_, _) returned contents { contents == known }
  } else {
    not result
  }

  known = @known.bytes else return false

  // It may have been swapped for a pipe, or for something huge.
  contents = file_details.open_regular_file(@path).read_all(known.size) catch _ { return true }
  contents != known
}

// Returns false if the file holds something that this run doesn't know, or can't be written.
fn DriveFile.write(self, contents: [u8]) -> Bool {
  was_unused = write_if_unused(@path, contents) catch _ { return false }
  if was_unused { return true }

  // The name may be that of a link to a file that's missing, which there's no harm in making.
  stat = io.stat(@path) catch _ { return false }
  expected: Snapshot = if stat is none { Snapshot { bytes: none } } else { @known }
  expected.replace_if_unchanged(@path, contents) catch _ { return false }
  true
}

// Returns false if the name is taken, even by another program during the save.
fn write_if_unused(path: Path, contents: [u8]) -> Bool {
  if io.exists(path) { return false }
  io.save_new(path, contents) catch io.Error { reason: :exists, .. } { return false }
  true
}

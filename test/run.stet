// Types into the built program, PROGRAM, on a terminal of its own, and checks what it draws.
import exec
import file_details
import io
import net
import settings
import tasks
import extra/tui

// A large screen, which is the most work to draw.
const columns = 400
const rows = 120

// The program, its terminal, and a terminal emulator that plays its output.
type Toy { child: exec.Child, terminal: net.ConnId, screen: tui.Pane }

// Starts it in `folder`, on a file that's there or isn't yet.
fn start(folder: Path) -> Toy {
  program = settings.program("PROGRAM") else panic("PROGRAM isn't set")
  options = exec.Start {
    input: :terminal,
    output: :terminal,
    rows,
    columns,
    folder,
    input_permit: exec.any_input(),
  }

  :started(child) = exec.start("{program} a.fences", options) else panic("it didn't start")
  terminal = Exec.stream(child, :input) else panic("it has no terminal")
  Toy { child, terminal, screen: tui.Pane.new(columns, rows, 0) }
}

fn Toy.wait_for(edit self, text: Str) {
  while not @screen.frame(0).text().contains(text) {
    output = tasks.limit_waits(10s, () => @terminal.next()) catch _ { none }
    _ = @screen.push(output else panic("it didn't show {text}, but {@screen.frame(0).text()}"))
  }
}

fn Toy.press(edit self, keys: Str, until: Str) {
  @terminal.add(keys.bytes)
  @wait_for(until)
}

// Expects these keys to end it.
fn Toy.quit(self, keys: Str) {
  @terminal.add(keys.bytes)

  // Read to the end, since it can't end while the terminal's buffer is full.
  while tasks.limit_waits(10s, () => @terminal.next()) is not none {}
  if not exec.wait_for_end(@child) is :exited(0) { panic("it didn't end cleanly") }
}

fn play(folder: Path) {
  var toy = start(folder)
  toy.wait_for("speed 2")
  toy.press("+", until: "speed 3")

  // This adds a fourth frame, which has one dot, and slices.
  toy.press("dnc \r", until: "Sliced 4 frames onto the fence at 16 m")
  toy.press("n".repeat(13), until: "Every row has a fence")
  toy.press("q", until: "Not saved.")
  toy.quit("q")
}

// A picture of six frames in every row, and six more on the easel.
fn largest_drive(position: Int) -> Text {
  art = ("wyorpbg.wyo ".repeat(5) + "...........\n").repeat(8)
  var text = "fences 1\ncar at {position} speed -12 parked\n"
  for distance in [3, 4, 5, 6, 8, 9, 10, 12, 15, 16, 18, 20, 24, 30] {
    picked = if distance == 30 { " picked" } else { "" }
    text.add(
      "fence {distance} spacing 400 gap 50/60 lean -100 height 500 paint picture 60{picked}\n"
    )
    text.add(art)
  }

  "{text}easel\n{art}"
}

fn open_and_save(folder: Path) {
  file: Path = "{folder}/a.fences"

  // Blank lines have no limit.
  io.save(file, largest_drive(0).replace("\n", " \r\n".repeat(10_000)))

  var toy = start(folder)
  toy.wait_for("parked at 0.00 m")
  toy.press("w", until: "Saved to a.fences.")
  if io.read_text(file) != largest_drive(0) { panic("it didn't save what it opened") }

  io.save(file, "theirs")
  toy.quit(".wq")
  if io.read_text(file) != "theirs" { panic("it replaced someone else's contents") }
  if io.read_text("{folder}/drive-1.fences") != largest_drive(1) { panic("it lost the drive") }
  if io.list_names(folder).size != 2 { panic("it left another file behind") }
}

// Nothing writes to the pipe, so a read would wait forever.
fn quit_past_a_pipe(folder: Path) {
  file: Path = "{folder}/a.fences"
  var toy = start(folder)
  toy.wait_for("speed 2")
  toy.press(" 0d w", until: "Saved to a.fences.")

  io.remove(file)
  file_details.make_pipe(file, 0o600)
  toy.press("q", until: "Your file has changed.")
  toy.press("w", until: "Left a.fences alone. Saved to drive-1.fences.")
  toy.quit("q")
}

fn main() {
  io.with_temp_folder(folder => play(folder))
  io.with_temp_folder(folder => open_and_save(folder))
  io.with_temp_folder(folder => quit_past_a_pipe(folder))
}

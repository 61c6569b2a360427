// Runs the real main as a process, on a simulated machine with a disk and a terminal. It's for use
// inside `scenarios.run`.
import extra/tui
import server/scenarios { HostProcess, becomes_true, start_command }
import ./screens

pub data RealToy { process: HostProcess }

pub fn start(arguments: Str) -> RealToy {
  toy = RealToy { process: start_command(arguments, has_terminal: true) }
  expect becomes_true(1s, () => toy.screen().text().contains("all keys"))
  toy
}

// Returns the text on the screen after these keys are typed.
pub fn RealToy.press(self, keys: Str) -> Text { @screen_after(keys).text() }

pub fn RealToy.line_after(self, keys: Str) -> Text { screens.words_on(@screen_after(keys)) }

pub fn RealToy.window(self) -> List<List<tui.Run>> { screens.window_on(@screen()) }

// Expects these keys to end it.
pub fn RealToy.quit(self, keys: Str) {
  @process.type_text(keys)
  expect @process.wait_for_exit(1s) == 0
}

pub fn file_names() -> List<Text> {
  scenarios.main_host().edit_disk(disk => disk.files.keys()).sorted()
}

fn RealToy.screen_after(self, keys: Str) -> tui.Frame {
  @process.type_text(keys)
  scenarios.wait(200ms)  // A save takes about 15 ms on the simulated disk.
  @screen()
}

fn RealToy.screen(self) -> tui.Frame {
  var pane = tui.Pane.new(80, 24, 0)
  _ = pane.push(@process.terminal_output().bytes)
  pane.frame(0)
}

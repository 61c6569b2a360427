// Reads the parts of a whole screen. From the top, it has the window or the easel, the list of
// fences, the picked fence's settings, the words and the key hints.
import extra/tui

// The styled cells of the window, as far as the rows below it leave them uncovered.
pub fn window_on(screen: tui.Frame) -> List<List<tui.Run>> {
  copy screen.runs()[..fence_list_row(screen.text().lines())]
}

// The line, or the message or question that's in its place, however many rows it takes.
pub fn words_on(screen: tui.Frame) -> Text {
  rows = screen.text().lines()
  expect rows[rows.size - 1].starts_with("? all keys")
  words = rows[fence_list_row(rows) + 2..rows.size - 1].map(row => row.trim())

  // They have two rows, unless they need more.
  expect words.size == max(words.count(row => not row.is_empty()), 2)
  words.join(" ").trim()
}

fn fence_list_row(rows: [Str]) -> Size {
  rows.find_where(row => row.starts_with("Fences at") or row.starts_with("No fences"))
    else panic("the list of fences isn't on the screen")
}

// What the user is told in place of the line, until the next key.

pub type Notice = news(Text) | refusal(Text) | question(Question)

// What q may ask before it quits.
pub table Question | words: Str {
  not_saved        | "Not saved. Press w to save, or q again to quit."
  scene            | "A scene replaced unsaved fences. Press u to go back, or q again to quit."
  file             | "Your file has changed. Press w to save, or q again to quit."
}

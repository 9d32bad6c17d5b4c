// Takes out of the table and the log whatever would hide a word, but can't be seen.
import ./color
import ./spacing
import ./unseen

// Drops the unseen characters, and then makes each space an ordinary one.
pub fn plain_text(bytes: [u8]) -> Text { spacing.plain(unseen.visible_text(bytes)) }

// A line of the log may have color codes too. They go first, so that they can't change how anything
// else is read.
pub fn line_text(bytes: [u8]) -> Text {
  // Most lines have none, and needn't be copied.
  if bytes.has(color.esc) { plain_text(color.remove_codes(bytes)) } else { plain_text(bytes) }
}

// The claims of the log's `add_line` see a line only through its text, so colors can't change what
// it adds.
pub proof fn colors_change_nothing(colored: [u8], plain: [u8]) {
  require color.is_colored(colored, plain)
  claim line_text(colored) == line_text(plain)
}

// Nor can an unseen character, wherever it's added to a line that has no ESC.
pub proof fn unseen_changes_nothing(marked: [u8], plain: [u8], character: [u8], at: Size) {
  require unseen.is_unseen(character), not plain.has(color.esc)
  require at <= plain.size, marked == plain[..at] + character + plain[at..]
  claim line_text(marked) == line_text(plain)

  unseen.adding_changes_nothing(plain[..at], character, plain[at..])
}

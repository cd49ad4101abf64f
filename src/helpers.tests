import ./line { Line }
import ./line_file

// Reads a line's description, in which a comma may stand for a line break.
pub fn read_line(text: Str) -> Line {
  line_file.parse(text.replace(",", "\n")) catch e { panic("{e.line_number}: {e.message}") }
}

// Finds the lines that a C preprocessor takes out before a format's marks are read.

import ./declarations { Format }
import ./lexer { blanks, byte_order_mark }
import ./physical { Line }
import ./reader { has_column_mark }

// Returns whether each line is the preprocessor's.
pub fn directives(source: Str, lines: [Line], format: Format) -> List<Bool> {
  var found = List.filled(lines.size, false), is_added = false
  if not format.has_preprocessor { return found }

  for index, line in lines {
    text = source[line.start..line.end]
    found[index] = is_added or begins_directive(text, format)

    // gcc goes on to the next line even if blanks follow the backslash.
    is_added = found[index] and text.trim_end_chars(blanks).ends_with(`\`)
  }

  found
}

fn begins_directive(line: Str, format: Format) -> Bool {
  line.trim_prefix(byte_order_mark).trim_start_chars(blanks).starts_with("#")
    and not (format.continuation is :column(column) and has_column_mark(line, column))
}

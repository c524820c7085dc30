// Finds the lines that a C preprocessor takes out before a format's marks are read, and follows its
// conditionals.

import ./byte_order_mark
import ./declarations { Format }
import ./lexer { Context, blanks, letters }
import ./physical { Line }

// What a preprocessor line does. The first four are `#if` and its like, `#elif`, `#else` and
// `#endif`.
pub type Command = first_branch | next_branch | last_branch | end_of_branches | other

// Returns the command of each line, which is none if it isn't the preprocessor's.
pub fn commands(source: Str, lines: [Line], format: Format) -> List<Command?> {
  var found: List<Command?> = List.filled(lines.size, none), is_added = false
  if not format.has_preprocessor { return found }

  for index, line in lines {
    text = line.text(source)
    if not is_added and not begins_command(text, format) { continue }
    found[index] = if is_added { :other } else { command_on(text) }

    // gcc goes on to the next line even if blanks follow the backslash.
    is_added = text.trim_end_chars(blanks).ends_with(`\`)
  }

  found
}

fn begins_command(line: Str, format: Format) -> Bool {
  byte_order_mark.strip(line).trim_start_chars(blanks).starts_with("#")
    and not format.has_column_mark(line)
}

fn command_on(line: Str) -> Command {
  rest = (line.cut('#').1 else panic("a command has one")).trim_start_chars(blanks)
  match rest[..rest.skip(0, letters)] {
    "if" | "ifdef" | "ifndef" => :first_branch
    "elif" | "elifdef" | "elifndef" => :next_branch
    "else" => :last_branch
    "endif" => :end_of_branches
    else => :other
  }
}

// Whether a compiler that reads one line of code has also read the one above it.
pub type Link = certain | possible | impossible

// Returns the link between two lines of code that have these lines between them.
pub fn link_across(between: [Command?]) -> Link {
  var link = Link.certain, depth: Size = 0
  for command in between {
    match command else continue {
      :first_branch => depth += 1
      :next_branch | :last_branch => if depth == 0 { link = :impossible }
      :end_of_branches => if depth == 0 { link = :possible } else { depth -= 1 }
      :other => {}
    }
  }

  link
}

// The conditionals that are open. Here a context is none if it isn't known, as when it depends on
// the macros.
pub type Conditionals { open: List<Conditional> }

// What each branch begins in, and what the finished ones ended in.
data Conditional { start: Context?, ends: List<Context?> = [], has_else: Bool = false }

pub fn Conditionals.new() -> Conditionals { Conditionals { open: [] } }

// Returns the context after these lines, given the one in which the code above them ends.
pub fn Conditionals.follow(edit self, between: [Command?], before: Context?) -> Context? {
  var context = before
  for line in between {
    command = line else continue
    match command {
      :first_branch => @open.push(Conditional { start: context })
      :next_branch | :last_branch => {
        var conditional = @pop_innermost()
        conditional.ends.push(context)
        conditional.has_else = command == :last_branch
        context = conditional.start
        @open.push(conditional)
      }
      :end_of_branches => {
        var conditional = @pop_innermost()
        if not conditional.has_else { conditional.ends.push(conditional.start) }
        if conditional.ends.any(end => end != context) { context = none }
      }
      :other => {}
    }
  }

  context
}

// One that hasn't been seen was opened before the first line of code.
fn Conditionals.pop_innermost(edit self) -> Conditional {
  @open.pop() else Conditional { start: :code }
}

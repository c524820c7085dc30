// Lexes a logical line while the reader is still adding to it.

import ./lexer { Context, Cursor, Lexer }

// How far a logical line has been lexed, and what that has shown.
pub data Scan {
  cursor: Cursor,

  // The first unit that more text could change. That's the last one, or an earlier one that may
  // turn out to begin a delimiter.
  unsettled: Cursor,

  // The context of a break that ends the logical line because it can't be taken out.
  kept_break: Context? = none,

  // Whether a compiler may find other literals in the line than the lexer does.
  is_in_doubt: Bool = false,
}

pub fn Scan.new(context: Context) -> Scan {
  Scan { cursor: Cursor { context }, unsettled: Cursor { context } }
}

pub fn Scan.advance(edit self, lexer: Lexer, text: [u8], until: Size) {
  require until <= text.size

  while @cursor.at < until {
    if @unsettled.at + lexer.longest_delimiter <= until { @unsettled = @cursor }
    if lexer.is_at_hollerith(text, @cursor) { @is_in_doubt = true }
    @cursor = lexer.step(text, @cursor)
  }
}

// Supposes that `following` came at the cursor, and finds the unit that reaches `distance` bytes
// past it. Returns the context that the unit begins in, and the place where it ends.
pub fn Scan.unit_reaching(
  self,
  lexer: Lexer,
  text: [u8],
  following: [u8],
  distance: Size,
) -> (Context, Cursor) {
  // The byte before is there so that the first unit isn't taken to be in the first column.
  start = max(@unsettled.at - 1, 0)
  trial = concat([text[start..@cursor.at], following])

  var context = @unsettled.context, end = Cursor { ..@unsettled, at: @unsettled.at - start }
  while start + end.at < @cursor.at + distance {
    context = end.context
    end = lexer.step(trial, end)
  }

  (context, Cursor { ..end, at: start + end.at })
}

// Whether that unit ends just there, in the cursor's context.
pub fn Scan.has_edge(self, lexer: Lexer, text: [u8], following: [u8], distance: Size) -> Bool {
  (_, end) = @unit_reaching(lexer, text, following, distance)
  end.at == @cursor.at + distance and end.context == @cursor.context
}

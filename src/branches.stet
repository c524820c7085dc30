// Reads on past a preprocessor's lines. A compiler may reach the line below them from another
// branch of a conditional than the line above.

part of reader

// The way from the logical line so far to the next line of code.
data Crossing {
  // Where the code above ends in the logical line, and what it ends in.
  code_end: Size,
  above: Context,

  // What the line below begins in, unless that depends on the macros.
  below: Context?,
  link: Link,
}

// Lexes the rest of the code so far, and follows the conditionals as far as the line at `index`.
// `is_marked` says whether the marks continue the logical line there.
fn Reader.cross_to(
  edit self,
  index: Size,
  logical: LogicalLine,
  edit scan: Scan,
  is_marked: Bool,
) -> Crossing {
  code_end = @code_end(logical, scan)
  scan.advance(@lexer, logical.text, code_end)
  above = scan.cursor.context

  // Only a trailing mark's absence shows that a line isn't continued beyond the other branches.
  has_ended = not is_marked and @lexer.format.continuation is :trailing(_)
  left_open = if has_ended { @lexer.after_line_end(above) } else { above }
  between = @commands[logical.last_piece().line + 1..index]
  below = @conditionals.follow(between, if scan.is_in_doubt { none } else { left_open })
  Crossing { code_end, above, below, link: preprocessor.link_across(between) }
}

// Ends the statement of the branch above. The next branch may still go on with it, as it does if
// the line at `index` has a second mark. This then says where.
fn Reader.resume_in_next_branch(
  self,
  edit logical: LogicalLine,
  index: Size,
  crossing: Crossing,
) -> Resumption? {
  claim if result is not none { index < @lines.size }

  if @lexer.format.pads_literals() and crossing.above is :literal(_) { @pad(edit logical) }

  from = try @after_resume_mark(try @lines.get(index))
  logical.cut(crossing.code_end, crossing.code_end)
  Resumption { from, is_spliced: true }
}

// Returns what the lexer has to read in place of the break, if a compiler may not read both of its
// sides. It ends any token or literal above, and leads into the context below. The break stays, so
// this is never written.
fn Reader.bridge(self, edit logical: LogicalLine, edit scan: Scan, crossing: Crossing) -> Text? {
  below = crossing.below else {
    scan.is_in_doubt = true
    return none
  }

  if crossing.link == :certain { return none }

  // A quote that ends one branch isn't doubled by one that begins the next.
  if crossing.link == :impossible and crossing.above == :code {
    logical.last_piece().padding = none
  }

  literals = @lexer.format.literals
  close: Str = if crossing.above is :literal(index) { literals[index].close } else { "" }
  open: Str = if below is :literal(index) { literals[index].open } else { "" }
  "{close} {open}"
}

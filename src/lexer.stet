// Divides a logical line into units, which are the smallest parts that are never broken: a
// character, an escape sequence, or the delimiter of a literal or a comment.

import ./byte_order_mark
import ./declarations { Comment, Escape, Format, Interpolation, Literal }

pub const blanks = ascii_set(" \t")
pub const blanks_and_form_feeds = ascii_set(" \t\u{c}")  // Python may indent a line with these.
pub const letters = ascii_set_where(byte => byte.is_letter())

const digits = ascii_set("0123456789")
const decimal_chars = ascii_set("0123456789._")
const hex_chars = ascii_set("0123456789abcdefABCDEF._'")

// What a place in the text is inside. An index is into the format's literals or comments.
pub type Context =
  | code
  | literal(Size)
  | interpolation(Size, Nesting)
  | comment(Size)
  // In a literal or a comment that's within an interpolation. The index is the outermost literal's.
  | enclosed(Size, Frozen<Enclosed>)

// `inner` is what the place would be inside without the interpolation. `outer` resumes after that.
pub data Enclosed { inner: Context, outer: Context }

fn enclosed(index: Size, inner: Context, outer: Context) -> Context {
  if inner == :code { outer } else { :enclosed(index, Frozen.of(Enclosed { inner, outer })) }
}

// How many format specs a place is in, and how many brackets are open within the innermost,
// counting the interpolation's own. With no brackets, it's in the spec's text.
pub data Nesting { specs: Size = 0, brackets: Size = 0 }

pub type Kind =
  | blank
  | word
  | separator
  | open_bracket
  | close_bracket
  | close_quote
  | operator
  | dot      // Only in a format that breaks before dots.
  | integer  // A number so far, which may yet get its point. Most formats read it as a word.
  | number   // The rest of a number.
  | other

// A place between two units. `previous` is the kind of the unit before it.
pub data Cursor { at: Size = 0, context: Context = :code, previous: Kind = :other }

pub type Lexer {
  pub readonly format: read Format,

  // The size of the longest text that opens or closes anything, or begins an escape.
  pub readonly longest_delimiter: Size,

  // Whether the format has to tell numbers from words.
  reads_numbers: Bool,

  // These are looked up by a unit's first byte, so that most units are compared with nothing.
  kinds: [Kind; 256],
  may_open: [Bool; 256],
  may_escape: [Bool; 256],

  // The indexes of the literals whose openers begin with each byte, in lower case.
  literals_by_byte: List<List<Size>>,
}

pub fn Lexer.new(format: Format) -> Lexer {
  var kinds = [Kind.other; 256], may_open = [false; 256]
  for byte in 0..256 { kinds[byte] = kind_of(u8(byte), format) }
  for literal in format.literals { allow_opener(edit may_open, literal.open[0]) }
  for comment in format.comments { allow_opener(edit may_open, comment.open[0]) }

  var may_escape = [false; 256]
  allow_escapes(edit may_escape, format.escapes)
  for literal in format.literals { allow_escapes(edit may_escape, literal.escapes) }

  var literals_by_byte = List.filled(256, List<Size>())
  for index, literal in format.literals {
    literals_by_byte[literal.open[0].lower_ascii()].push(index)
  }

  Lexer {
    format,
    longest_delimiter: longest_delimiter(format),
    reads_numbers: format.breaks_before_dots or format.digit_separator is not none,
    kinds,
    may_open,
    may_escape,
    literals_by_byte,
  }
}

fn longest_delimiter(format: Format) -> Size {
  var sizes: List<Size> = format.escapes.map(longest_end)
  for comment in format.comments {
    sizes.extend([comment.open.size, comment.close?.size else 0])
  }

  for literal in format.literals {
    sizes.extend([literal.open.size, literal.close.size])
    for escape in literal.escapes { sizes.push(longest_end(escape)) }
    if literal.interpolation is some(inner) { sizes.extend([inner.open.size, inner.close.size]) }
  }

  sizes.max() else 0
}

fn longest_end(escape: Escape) -> Size {
  if escape is :run(run) { max(run.lead.size, run.close.size) } else { lead_of(escape).size }
}

fn lead_of(escape: Escape) -> Str {
  match escape {
    :exact(lead) | :before_char(lead) => lead
    :run(run) => run.lead
  }
}

fn allow_escapes(edit may_escape: [Bool; 256], escapes: [Escape]) {
  for escape in escapes { may_escape[lead_of(escape)[0]] = true }
}

fn allow_opener(edit may_open: [Bool; 256], byte: u8) {
  may_open[byte.lower_ascii()] = true
  may_open[byte.upper_ascii()] = true
}

fn kind_of(byte: u8, format: Format) -> Kind {
  if blanks.has(byte) { return :blank }
  if format.separators.has(byte) { return :separator }
  if format.open_brackets.has(byte) { return :open_bracket }
  if format.close_brackets.has(byte) { return :close_bracket }
  if format.operators.has(byte) { return :operator }
  if format.breaks_before_dots and byte == '.' { return :dot }
  if byte.is_letter() or byte.is_digit() or byte == '_' or byte >= 128 { :word } else { :other }
}

// Whether a blank could go between two units of code without changing the tokens. It errs toward
// false: `f(` has no gap, since some formats tell it from `f (`.
pub table is_gap(before: Kind, after: Kind) -> Bool {
  :blank or :separator or :open_bracket | _                                      => true
  _                                     | :blank or :separator or :close_bracket => true
  :close_bracket                        | :dot                                   => true
  :operator                             | :operator                              => false
  :operator                             | _                                      => true
  _                                     | :operator                              => true
  _                                     | _                                      => false
}

// Whether this is the place between a name or a literal and its dot, where a blank could go too.
pub fn is_lesser_gap(before: Kind, after: Kind) -> Bool {
  after == :dot and before is :word | :close_quote
}

// Whether the unit that begins in `context` and ends at `end` is a blank or part of a comment.
pub fn is_spacing(context: Context, end: Cursor) -> Bool {
  end.previous == :blank or context is :comment(_) or end.context is :comment(_)
}

// Returns the place after the unit that begins at the cursor.
pub fn Lexer.step(self, text: [u8], cursor: Cursor) -> Cursor {
  require cursor.at < text.size
  claim cursor.at < result.at <= text.size

  match cursor.context {
    :code => @step_in_code(text, cursor)
    :literal(index) => @step_in_literal(text, cursor.at, index)
    :interpolation(index, nesting) => @step_in_interpolation(text, cursor, index, nesting)
    :comment(index) => @step_in_comment(text, cursor.at, index)
    :enclosed(index, parts) => @step_enclosed(text, cursor, index, parts.value)
  }
}

// Returns the first place between units, from the cursor on, that isn't before `offset`.
pub fn Lexer.step_to(self, text: [u8], cursor: Cursor, offset: Size) -> Cursor {
  require offset <= text.size

  var place = cursor
  while place.at < offset { place = @step(text, place) }
  place
}

// Whether a blank at this place in code would make a comment of what follows, as in `color=#fff`.
pub fn Lexer.blank_opens_comment(self, text: [u8], cursor: Cursor) -> Bool {
  @format.comments.any(comment => {
    comment.starts == :after_blank
      and not may_start(comment, text, cursor)
      and @opens(text[cursor.at..], comment.open)
  })
}

// Whether a line of code has one of the format's `unbroken_starts`.
pub fn Lexer.is_unbroken(self, line: Str) -> Bool {
  @format.unbroken_starts.any(start => {
    var rest = byte_order_mark.strip(line).bytes
    for byte in start.bytes {
      if blanks.has(byte) { continue }

      rest = rest.trim_start_chars(blanks)
      if not @opens(rest, [byte]) { return false }
      rest = rest[1..]
    }

    true
  })
}

// Whether the cursor is at the H of a Hollerith constant.
pub inline fn Lexer.is_at_hollerith(self, text: [u8], cursor: Cursor) -> Bool {
  if text[cursor.at] is not 'H' | 'h' or cursor.context != :code { return false }
  :column(column) = @format.continuation else return false

  margin = byte_order_mark.size_in(text) + column.number
  if not column.has_hollerith_constants or cursor.at < margin { return false }

  code = text[margin..cursor.at]
  before = code.trim_end_chars(digits)
  before.size < code.size and not (before.last() is some(byte) and @kinds[byte] == :word)
}

// Whether a continuation mark counts as one in this context.
pub fn Lexer.honors_marks(self, context: Context) -> Bool {
  match context {
    :code => true
    :literal(index) => match @format.literals[index].split {
      :unbroken => false
      :in_place => true
      :reopened(join) => join.is_continued
    }
    :interpolation(_, _) | :enclosed(_, _) => false
    :comment(index) => @format.comments[index].is_continued
  }
}

// Whether this is a comment that nothing can take past the end of its physical line.
pub fn Lexer.is_line_comment(self, context: Context) -> Bool {
  context is :comment(index)
    and @format.comments[index].close is none
    and not @format.comments[index].is_continued
}

// Whether a comment, which may have blanks before it, mustn't be moved. That's so for any that
// opens as a directive does, such as a line of `!$` code.
pub fn Lexer.is_immovable_comment(self, comment: Str) -> Bool {
  start = comment.skip(0, blanks)
  start < comment.size
    and @step_to(comment, Cursor {}, start + 1).context is :comment(index)
    and @format.comments[index].is_directive
}

// A quick test that rules out most lines of code.
pub inline fn Lexer.may_have_sentinel(self, line: [u8]) -> Bool {
  if @format.directive_names.is_empty() { return false }

  for byte in line[byte_order_mark.size_in(line)..] {
    if not blanks.has(byte) { return @may_open[byte] }
  }

  false
}

// If a physical line begins with a directive's sentinel, this returns where that ends, and the
// index of its name.
pub fn Lexer.sentinel_of(self, line: Str) -> (Size, Size)? {
  start = line.skip(0, blanks)
  if start == line.size { return none }

  opened = @step(line, Cursor { at: start, previous: :blank })
  :comment(index) = opened.context else return none
  if not @format.comments[index].is_directive { return none }

  name = try @format.directive_names.find_where(each => @opens(line.bytes[opened.at..], each))
  end = opened.at + @format.directive_names[name].size
  is_in_place = match @format.continuation {
    :trailing(_) => true
    :leading_space(_) => false
    :column(column) => start == 0 and end == column.number - 1
  }

  if is_in_place { (end, name) } else { none }
}

// Returns where a remark's opener ends, if one opens at this offset of a physical line.
pub fn Lexer.past_remark_opener(self, line: Str, at: Size) -> Size? {
  if at >= line.size { return none }

  opened = @step(line, Cursor { at, previous: :blank })
  :comment(index) = opened.context else return none
  if @format.comments[index].is_remark { opened.at } else { none }
}

// Returns the context that the next logical line begins in, if this one ends in `context`.
pub fn Lexer.after_line_end(self, context: Context) -> Context {
  goes_on = match context {
    :code => false
    :literal(index) => @format.literals[index].is_multiline
    :interpolation(_, _) => true
    :comment(index) => @format.comments[index].close is not none
    :enclosed(_, parts) => {
      ends = parts.inner is :comment(index) and @format.comments[index].close is none
      return if ends { parts.outer } else { context }
    }
  }

  if goes_on { context } else { :code }
}

fn Lexer.step_in_code(self, text: [u8], cursor: Cursor) -> Cursor {
  require cursor.at < text.size
  claim cursor.at < result.at <= text.size

  at = cursor.at
  if @escape_size(@format.escapes, text[at..]) is some(size) { return Cursor { at: at + size } }
  if @reads_numbers and @kind_in_number(text, cursor) is some(kind) {
    return Cursor { at: at + 1, previous: kind }
  }

  if @may_open[text[at]] and @step_over_opener(text, cursor) is some(opened) { return opened }

  next = @step_over_char(text, at, :code)
  if at == 0 and byte_order_mark.size_in(text) > 0 { return Cursor { ..next, previous: :blank } }
  if not @reads_numbers and is_exponent_sign(text, at) {
    Cursor { ..next, previous: :word }
  } else {
    next
  }
}

// Returns the kind of the byte at the cursor, if it begins a number or goes on with one.
fn Lexer.kind_in_number(self, text: [u8], cursor: Cursor) -> Kind? {
  (at, byte) = (cursor.at, text[cursor.at])
  if cursor.previous is not :integer | :number {
    if cursor.previous == :word or not byte.is_digit() { return none }
    return if cursor.previous == :dot { :number } else { :integer }
  }

  if @format.digit_separator is some(separator)
      and byte == separator
      and text.get(at + 1) is some('0'..='9' | 'a'..='z' | 'A'..='Z') {
    return cursor.previous
  }

  match byte {
    '0'..='9' | '_' => cursor.previous
    'a'..='z' | 'A'..='Z' => :number
    '+' | '-' if is_exponent_sign(text, at) => :number

    // C's `0x1.ap0` is one number, but Python's `0x1.real` isn't.
    '.' if cursor.previous == :integer or not @format.breaks_before_dots => :number
    else => none
  }
}

fn Lexer.step_over_opener(self, text: [u8], cursor: Cursor) -> Cursor? {
  require cursor.at < text.size
  claim if result is some(opened) { cursor.at < opened.at <= text.size }

  // The `r"` in `for"` isn't the start of a raw string.
  if cursor.previous == :word and @kinds[text[cursor.at]] == :word { return none }

  rest = text[cursor.at..]
  var size = 0, context = Context.code
  for index in @literals_by_byte[rest[0].lower_ascii()] {
    literal = @format.literals[index]
    if literal.open.size > size and @opens(rest, literal.open) {
      (size, context) = (literal.open.size, :literal(index))
    }
  }

  for index, comment in @format.comments {
    if comment.open.size > size
        and @opens(rest, comment.open)
        and may_start(comment, text, cursor) {
      (size, context) = (comment.open.size, :comment(index))
    }
  }

  if size == 0 { none } else { Cursor { at: cursor.at + size, context } }
}

fn Lexer.opens(self, rest: [u8], open: [u8]) -> Bool {
  claim if result { open.size <= rest.size }

  if rest.first()?.lower_ascii() != open.first()?.lower_ascii() { return false }

  start = rest.first_items(open.size)
  if @format.ignores_case { start.equals_no_case_ascii(open) } else { start == open }
}

fn may_start(comment: Comment, text: [u8], cursor: Cursor) -> Bool {
  is_first = cursor.at == 0 or cursor.at == byte_order_mark.size_in(text)
  match comment.starts {
    :anywhere => true
    :after_blank => is_first or cursor.previous == :blank
    :in_first_column => is_first
  }
}

// The sign in `1.5e-3` or `0x1fp+2` is part of the number. After a name such as `step` or `size2d`,
// it's an operator.
inline fn is_exponent_sign(text: [u8], at: Size) -> Bool {
  if at < 2 or text[at] is not '+' | '-' or text.get(at + 1) is not some('0'..='9') { return false }

  before = text[..at - 1]
  match text[at - 1].lower_ascii() {
    'e' | 'd' | 'q' => ends_with_decimal(before)
    'p' => before.trim_end_chars(hex_chars).last_items(2).equals_no_case_ascii("0x")
    else => false
  }
}

fn ends_with_decimal(text: [u8]) -> Bool {
  start = text.trim_end_chars(decimal_chars).size
  is_after_letter = text.get(start - 1) is some(byte) and byte.is_letter()
  text[start..].any(byte => byte.is_digit()) and (not is_after_letter or text[start] == '.')
}

fn Lexer.step_in_literal(self, text: [u8], at: Size, index: Size) -> Cursor {
  require at < text.size
  claim at < result.at <= text.size

  literal = @format.literals[index]
  rest = text[at..]
  escape = @escape_size(literal.escapes, rest)

  // Only a longer escape hides an opener, so `{{` is an escape but `\(` isn't.
  if literal.interpolation is some(inner)
      and rest.starts_with(inner.open)
      and (escape else 0) <= inner.open.size
      and not rest.starts_with(literal.close) {
    return Cursor {
      at: at + inner.open.size,
      context: :interpolation(index, Nesting { brackets: 1 }),
    }
  }

  // A doubled quote begins like the end of the literal, so it's tried first.
  if escape is some(size) { return Cursor { at: at + size, context: :literal(index) } }
  if rest.starts_with(literal.close) {
    return Cursor { at: at + literal.close.size, previous: :close_quote }
  }

  @step_over_char(text, at, :literal(index))
}

fn Lexer.step_in_interpolation(
  self,
  text: [u8],
  cursor: Cursor,
  index: Size,
  nesting: Nesting,
) -> Cursor {
  require cursor.at < text.size
  claim cursor.at < result.at <= text.size

  at = cursor.at
  inner = @format.literals[index].interpolation else panic("only such a literal opens one")
  rest = text[at..]
  var specs = nesting.specs, brackets = nesting.brackets, end = char_end(text, at)
  (open, nested_close) = nesting_pair(inner)
  close = if specs + brackets == 1 { inner.close[..] } else { nested_close }
  if rest.starts_with(close) {
    end = at + close.size
    if brackets > 0 { brackets -= 1 } else { specs -= 1 }
    if specs == 0 and brackets == 0 { return Cursor { at: end, context: :literal(index) } }
  } else if rest.starts_with(open) {
    (end, brackets) = (at + open.size, brackets + 1)
  } else if brackets > 0 {
    if inner.is_ordinary_code and @step_over_opener(text, cursor) is some(opened) {
      return Cursor { at: opened.at, context: enclosed(index, opened.context, cursor.context) }
    }

    match rest[0] {
      '(' | '[' if inner.spec_mark is not none => brackets += 1
      ')' | ']' if inner.spec_mark is not none and brackets > 1 => brackets -= 1
      byte if brackets == 1 and inner.spec_mark is some(mark) and byte == mark => {
        (specs, brackets) = (specs + 1, 0)
      }
      else => if may_open_quotes(inner, text, at) and quoted_size(rest) is some(size) {
        end = at + size
      }
    }
  }

  Cursor {
    at: end,
    context: :interpolation(index, Nesting { specs, brackets }),
    previous: @kinds[rest[0]],
  }
}

fn Lexer.step_enclosed(self, text: [u8], cursor: Cursor, index: Size, parts: Enclosed) -> Cursor {
  require cursor.at < text.size
  claim cursor.at < result.at <= text.size

  next = match parts.inner {
    :literal(inner) => @step_in_literal(text, cursor.at, inner)
    :interpolation(inner, nesting) => @step_in_interpolation(text, cursor, inner, nesting)
    :comment(inner) => @step_in_comment(text, cursor.at, inner)
    :code | :enclosed(_, _) => panic("only a literal or a comment is enclosed")
  }

  context = match next.context {
    // What has just opened is enclosed by the cursor's whole context already.
    :enclosed(_, opened) => Context.enclosed(index, opened)
    else => enclosed(index, next.context, parts.outer)
  }

  Cursor { ..next, context }
}

fn Lexer.step_in_comment(self, text: [u8], at: Size, index: Size) -> Cursor {
  require at < text.size
  claim at < result.at <= text.size

  if @format.comments[index].close is some(close) and text[at..].starts_with(close) {
    return Cursor { at: at + close.size }
  }

  @step_over_char(text, at, :comment(index))
}

// Returns what nests inside an interpolation. With `${…}` or `{{…}}`, that's a single bracket.
fn nesting_pair(inner: Interpolation) -> (Str, Str) {
  claim result.0.size > 0 and result.1.size > 0

  match inner.close[0] {
    ')' if inner.open.has('(') => ("(", ")")
    ']' if inner.open.has('[') => ("[", "]")
    '}' if inner.open.has('{') => (`{`, "}")
    '>' if inner.open.has('<') => ("<", ">")
    else => (inner.open, inner.close)
  }
}

// An escaped quote opens nothing. If format specs aren't declared, nor does one that looks like
// padding, as in `{title:'^20}`.
fn may_open_quotes(inner: Interpolation, text: [u8], at: Size) -> Bool {
  is_padding = inner.spec_mark is none
    and text.get(at - 1) == ':'
    and text.get(at + 1) is some('<' | '>' | '^' | '=')
    and text.get(at + 2) is some('0'..='9' | '{')
  not is_padding and text.get(at - 1) != '\\'
}

// Returns the size of the quoted text that `rest` begins with, if its closing quote is there.
fn quoted_size(rest: [u8]) -> Size? {
  claim if result is some(size) { 0 < size <= rest.size }

  quote = try rest.first()
  if quote is not '"' | '\'' { return none }

  quotes = if rest.starts_with([quote; 3]) { rest[..3] } else { rest[..1] }
  var at = quotes.size
  while at < rest.size {
    if rest[at..].starts_with(quotes) { return at + quotes.size }
    at += if rest[at] == '\\' { 2 } else { 1 }
  }

  none
}

fn Lexer.step_over_char(self, text: [u8], at: Size, take context: Context) -> Cursor {
  require at < text.size
  claim at < result.at <= text.size

  Cursor { at: char_end(text, at), context, previous: @kinds[text[at]] }
}

fn char_end(text: [u8], at: Size) -> Size {
  require at < text.size
  claim at < result <= text.size

  var end = at + 1
  while end < text.size and text[end] is 0x80..=0xbf { end += 1 }
  end
}

// Returns the size of the longest escape sequence that `rest` begins with.
inline fn Lexer.escape_size(self, escapes: [Escape], rest: [u8]) -> Size? {
  claim if result is some(size) { 0 < size <= rest.size }

  if not @may_escape[try rest.first()] { return none }

  var longest: Size = 0
  for escape in escapes { longest = max(longest, matched_size(escape, rest)) }
  if longest == 0 { none } else { longest }
}

fn matched_size(escape: Escape, rest: [u8]) -> Size {
  claim result <= rest.size

  match escape {
    :exact(whole) if rest.starts_with(whole) => whole.size
    :before_char(lead) if rest.starts_with(lead) => {
      if lead.size < rest.size { char_end(rest, lead.size) } else { lead.size }
    }
    :run(run) if rest.starts_with(run.lead) => {
      tail = rest[run.lead.size..].first_items(run.max else rest.size)
      end = run.lead.size + tail.skip(0, run.chars)
      if rest[end..].starts_with(run.close) { end + run.close.size } else { end }
    }
    else => 0
  }
}

// Tells the comments that a tool reads from the remarks that they look like.

import ./declarations { Format, Tag, ToolComment }
import ./lexer { blanks, letters }

// Whether a comment, which begins with its opener, is a tool's on any line.
pub fn is_for_tool(comment: Str, format: Format) -> Bool {
  format.tool_comments.any(rule => match rule {
    :begins_with(start) => comment.starts_with(start)
    :tagged(tag) => has_tag(comment, tag)
    :letters_then(sign) => {
      rest = comment[comment.first_chars(1).size..]
      rest.trim_start_chars(letters).starts_with(sign)
    }
    :heading(_) => false
  })
}

fn has_tag(comment: Str, tag: Tag) -> Bool {
  comment.split_text(tag.lead)[1..].any(rest => {
    rest.trim_start_chars(blanks).first_bytes(tag.word.size).equals_no_case_ascii(tag.word)
  })
}

// Returns how many of the text's first lines are a tool's, given a comment on the line at `index`.
pub fn heading_size(comment: Str, index: Size, format: Format) -> Size {
  var size: Size = 0
  for rule in format.tool_comments {
    if rule is :heading(heading) and index < heading.lines and comment.contains(heading.text) {
      size = max(size, heading.lines)
    }
  }

  size
}

// Returns the most bytes that a rule looks for in one place.
pub fn longest_sign(format: Format) -> Size { format.tool_comments.map(sign_size).max() else 0 }

fn sign_size(rule: ToolComment) -> Size {
  match rule {
    :begins_with(sign) | :letters_then(sign) => sign.size
    :tagged(tag) => tag.word.size
    :heading(heading) => heading.text.size
  }
}

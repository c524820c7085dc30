// Breaks overlong lines with a format's own continuation marks, and rejoins them.

pub module

import ./src/declarations

// The types that describe a format. src/declarations.stet explains each field.
pub type Format = declarations.Format
pub type Literal = declarations.Literal
pub type Interpolation = declarations.Interpolation
pub type Escape = declarations.Escape
pub type Run = declarations.Run
pub type Comment = declarations.Comment
pub type CommentStart = declarations.CommentStart
pub type Mark = declarations.Mark
pub type Fragment = declarations.Fragment

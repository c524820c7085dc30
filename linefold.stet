// Breaks overlong lines with a format's own continuation marks, and rejoins them.

pub module

import ./src/declarations
import ./src/joined
import ./src/physical

// The types that describe a format. src/declarations.stet explains each field.
pub type Format = declarations.Format
pub type Ending = declarations.Ending
pub type Continuation = declarations.Continuation
pub type Trailing = declarations.Trailing
pub type Space = declarations.Space
pub type Column = declarations.Column
pub type Literal = declarations.Literal
pub type Split = declarations.Split
pub type Interpolation = declarations.Interpolation
pub type Escape = declarations.Escape
pub type Run = declarations.Run
pub type Comment = declarations.Comment
pub type CommentStart = declarations.CommentStart
pub type Mark = declarations.Mark
pub type Fragment = declarations.Fragment
pub type Positive = declarations.Positive

pub type Joined = joined.Joined
pub type Position = physical.Position

// Takes out the continuation marks, so that each logical line is on one line. The result also maps
// its positions back to the physical lines.
pub fn rejoin(text: Str, format: Format) -> Joined { joined.rejoin(text, format) }

# Notes

## Open questions about the spec
- May a long comment be split into several comments? The spec only closes and reopens strings, so a
  comment is broken only where the format continues comments, and is refused otherwise.
- Is "a character" a code point or what a person sees? It's taken to be a UTF-8 code point. A break
  may fall before a combining accent, which rejoining puts back.

## Rules that must always hold
1. No line that I get back is longer than my limit, marks included. If that can't be done, I'm
   refused and told where.
2. Rejoining the folded text gives me the same tokens and string values that I put in.
3. No break falls inside a character or an escape sequence.
4. A line that already fits is left exactly as it was.
5. I'm refused only if the format gives no way to break the line, and a token or a string is split
   only if breaks between tokens won't do.
6. A position in rejoined text leads me to the physical line and column that its byte came from.

// Compares `fold` with a plain search over the places where a drawn line may be broken.

import random
import ../linefold { Format, Join, Position, fold, rejoin }
import ./drafts { Draft, Place, Site }
import ./drawing { can_fold, one_of }

// Returns the offsets at which a physical line can end, if no break is at a site worse than
// `worst`.
fn reachable(draft: Draft, limit: Int, worst: Site) -> List<Size> {
  var reached: List<Place> = [Place { at: 0 }]
  for to in draft.places + [Place { at: draft.text.size }] {
    can_end = reached.any(from => {
      size = from.marks.head.size + (to.at - from.at) + to.marks.tail.size
      if to.marks.is_at_margin { size == limit } else { size <= limit }
    })

    if can_end and Int(to.site) <= Int(worst) { reached.push(to) }
  }

  reached.map(place => place.at)
}

// Returns the worst site that the line needs a break at, or none if it can't be made to fit.
fn needed_site(draft: Draft, limit: Int) -> Site? {
  Site.all.first_where(worst => reachable(draft, limit, worst).has(draft.text.size))
}

// Returns the draft with the marks that its breaks should get at this limit. They begin with its
// indentation, unless that means a refusal or a worse split.
fn fitted(draft: Draft, limit: Int) -> Draft {
  var indented = copy draft
  for edit place in indented.places { place.marks.head.insert(0, draft.indentation) }

  site = needed_site(indented, limit) else return draft
  if site is :gap | :dot or site == needed_site(draft, limit) { indented } else { draft }
}

// Returns the place at which each physical line begins. They have to be the draft's text, broken at
// the draft's places with those places' marks.
fn starts_of(folded: Str, draft: Draft) -> List<Place> {
  var starts: List<Place> = [Place { at: 0 }]
  ends = draft.places + [Place { at: draft.text.size }]
  for line in folded.lines() {
    from = starts[starts.size - 1]
    to = ends.first_where(
      end => from.at < end.at
        and line == from.marks.head + draft.text[from.at..end.at] + end.marks.tail
    )
    starts.push(to else panic("{[line]} in {[folded]} doesn't end at a place of {[draft.text]}"))
  }

  expect starts.pop()?.at == draft.text.size
  starts
}

test "a line is refused, or a token or string split, only if it has to be" (seed: u64) {
  var rng = random.new(seed)
  limit = 4 + rng.below(28)
  for dialect in drafts.dialects(limit) {
    for _ in 0..4 {
      draft = fitted(drafts.draw(edit rng, dialect), limit)
      folded = fold(draft.text, dialect.format) catch e {
        expect needed_site(draft, limit) is none
        stuck = reachable(draft, limit, :token).max() else panic("the start is reached")
        expect e == :too_long(Position { line: 1, column: stuck + 1, offset: stuck })
        continue
      }

      expect starts_of(folded, draft).max_by(place => Int(place.site))?.site
        == needed_site(draft, limit)
    }
  }
}

// Trying each limit brings each character, escape and interpolation up against the margin.
test "every break is between units, and has the format's marks" (seed: u64) {
  var rng = random.new(seed)
  for dialect in drafts.dialects(1) {
    draft = drafts.draw(edit rng, dialect)
    for limit in 4..min(draft.text.size, 32) {
      if needed_site(draft, limit) is none { continue }
      folded = fold(draft.text, Format { ..dialect.format, limit })
      expect starts_of(folded, fitted(draft, limit)).size > 1
    }
  }
}

// Returns a format that takes the parts of this one's split strings for separate strings.
fn with_other_join(format: Format) -> Format {
  var other = copy format
  for edit literal in other.literals {
    :reopened(join) = literal.split else continue
    literal.split = :reopened(Join { ..join, text: join.text.replace(" ", "\t") })
  }

  other
}

test "a line that's been folded can be folded again, at any limit that it could at first" (
  seed: u64,
) {
  var rng = random.new(seed)
  for dialect in drafts.dialects(20 + rng.below(20)) {
    if not dialect.is_indented or dialect.splits_tokens { continue }

    draft = drafts.draw(edit rng, dialect)
    if needed_site(draft, dialect.format.limit) is none { continue }

    wide = fold(draft.text, dialect.format)
    marks = draft.indentation + dialect.marks.head + dialect.marks.tail
    for limit in max(marks.size, 8)..dialect.format.limit {
      format = Format { ..dialect.format, limit }
      if needed_site(draft, limit) is none and not can_fold(wide, with_other_join(format)) {
        continue
      }

      expect (wide, limit, can_fold(wide, format)) == (wide, limit, true)
      expect rejoin(fold(wide, format), format).text == draft.text
    }
  }
}

// A break before a dot is between tokens too.
fn dot_as_gap(site: Site?) -> Site? {
  if site == :dot { :gap } else { site }
}

test "a remark stays just if its code is split no worse, and indented no less" (seed: u64) {
  var rng = random.new(seed)
  limit = 16 + rng.below(20)
  for dialect in drafts.dialects(limit) {
    opener = dialect.format.comments.last_where(comment => comment.is_remark)?.open else continue
    for _ in 0..8 {
      draft = drafts.draw(edit rng, dialect)
      remarked = Draft { ..draft, text: "{draft.text} {opener}{" ab".repeat(rng.below(8))}" }
      (alone, kept) = (fitted(draft, limit), fitted(remarked, limit))
      needed = dot_as_gap(needed_site(alone, limit)) else continue

      loses_indentation = kept.places == draft.places and alone.places != draft.places
      stays = dot_as_gap(needed_site(kept, limit)) == needed and not loses_indentation
      lines = fold(remarked.text, dialect.format).lines()
      code = lines.filter(line => not line.trim().starts_with(opener))
      expect (remarked.text, code.size == lines.size) == (remarked.text, stays)

      starts = starts_of(code.join("\n"), if stays { kept } else { alone })
      expect dot_as_gap(starts.max_by(place => Int(place.site))?.site) == needed
    }
  }
}

// Returns where each byte of a draft and its ending is, if it's folded and comes after `before`.
fn positions_after(before: Str, folded: Str, draft: Draft, ending: Str) -> List<Position> {
  starts = starts_of(folded, draft)
  var positions = List<Position>(), line_start = before.size
  for index, line in folded.split_inclusive('\n') {
    from = starts[index]
    for at in from.at..(starts.get(index + 1)?.at else (draft.text.size + ending.size)) {
      distance = from.marks.head.size + (at - from.at)
      number = before.count("\n") + index + 1
      positions.push(Position { line: number, column: distance + 1, offset: line_start + distance })
    }

    line_start += line.size
  }

  positions
}

test "each byte of a rejoined line leads to where folding put it" (seed: u64) {
  var rng = random.new(seed)
  limit = 12 + rng.below(20)
  for dialect in drafts.dialects(limit) {
    var source = "", folded = "", expected = List<List<Position>>()
    for _ in 0..3 {
      draft = fitted(drafts.draw(edit rng, dialect), limit)
      if needed_site(draft, limit) is none { continue }

      ending = one_of(edit rng, "\n|\r\n")
      lines = fold(draft.text + ending, dialect.format)
      expected.push(positions_after(folded, lines, draft, ending))
      source.add(draft.text + ending)
      folded.add(lines)
    }

    joined = rejoin(folded, dialect.format)
    expect joined.text == source
    for offset, position in expected.join([]) { expect joined.position_at(offset) == position }
    for index, line in expected {
      for column in 0..=line.size + 1 {
        expect joined.position_of(index + 1, column) == line.get(column - 1)
      }
    }
  }
}

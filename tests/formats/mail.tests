// Mail headers.

import ../../formats { mail_headers }
import ../../linefold { Position, fold, rejoin }
import ../../src/bars { folded_reversibly }

test "a header is broken before a blank, or refused if it has none" {
  expect folded_reversibly(mail_headers(30), `To: a@example.org, "B C" <b@example.org>`)
    == "To: a@example.org,\r| \"B C\" <b@example.org>"
  expect folded_reversibly(mail_headers(10), "To: someone@example.org") fails :too_long(_)
}

test "a mail header never gets a line of blanks" {
  expect folded_reversibly(mail_headers(8), "To: abcd     | e") fails :too_long(_)
  expect fold("To: abcd   \n e", mail_headers(8)) == "To:\n abcd   \n e"
}

test "some of a header's blanks stay behind if they don't fit on the next line" {
  expect folded_reversibly(mail_headers(8), "To:   abcdefg") == "To:  \r| abcdefg"
}

test "a tab begins a header's next line, and rejoining leads back to it" {
  source = "To: ann@example.org,\tbob@example.org"
  lines = fold(source, mail_headers(30))
  expect lines == "To: ann@example.org,\r\n\tbob@example.org"

  joined = rejoin(lines, mail_headers(30))
  expect joined.text == source
  expect joined.position_at(20) == Position { line: 2, column: 1, offset: 22 }
}

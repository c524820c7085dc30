// Folds or rejoins standard input in one of the ready-made formats.

import io
import linefold { Format, Positive }
import linefold/formats

const usage = "usage: filter fold|rejoin c|python|f90|f77|icalendar|mail LIMIT"

table format_named(name: Str, limit: Positive) -> Format? {
  "c"         | _ => formats.c(limit)
  "python"    | _ => formats.python(limit)
  "f90"       | _ => formats.fortran_free(limit)
  "f77"       | _ => formats.fortran_fixed(limit)
  "icalendar" | _ => formats.icalendar(limit)
  "mail"      | _ => formats.mail_headers(limit)
  _           | _ => none
}

fn chosen_format(name: [u8], limit: [u8]) -> Format? {
  format_named(try name.utf8(), try Positive.of(try limit.to_int()))
}

fn main() -> u8 {
  [action, name, limit] = Env.args() else return io.report(2, usage)
  format = chosen_format(name, limit) else return io.report(2, usage)
  if action != "fold" and action != "rejoin" { return io.report(2, usage) }

  text = io.read_stdin().into_text() else return io.report(1, "the input isn't UTF-8")
  if action == "rejoin" {
    io.write_stdout(linefold.rejoin(text, format).text)
  } else {
    io.write_stdout(linefold.fold(text, format) catch e { return io.report(1, "{e}") })
  }

  0
}

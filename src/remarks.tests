import ../formats { fortran_fixed, fortran_free, python }
import ./bars { with_bars, with_line_feeds }

fn bare(format: Format, source: Str, heading_comments: Size = 0) -> Text {
  with_bars(without_remarks(with_line_feeds(source), format, Set(), heading_comments).text)
}

test "a remark is left out, all but the opener of one after code" {
  expect bare(python(79), "# one|x = 1  # two|  #: three|y") == "x = 1  #|y"
}

test "a tool's comment is kept in full" {
  (format, source) = each(
    (python(79), "#!/bin/python|x = 1  # type: int|  # see # noqa"),
    (python(79), "# one|x = 1 # coding: latin-1"),
    (fortran_free(), "!DIR$ IVDEP|x = & !GCC$ a|!$ b &|c"),
    (fortran_fixed(), "CDEC$ IVDEP|      x = 1 !DIR$ a"),
  )
  expect bare(format, "{source}|{format.comments[0].open} a remark|z") == "{source}|z"
}

test "the comments of a heading are kept after a break has moved them down" {
  expect without_remarks("x # one\n# coding: a\n# two", python(79)).heading_comments == 2
  expect bare(python(79), `x, \|y # one|# coding: a|# two`, 2) == `x, \|y # one|# coding: a`
}

test "only the last line ending is left out" {
  expect bare(python(79), "x|||") == "x||"
  expect bare(python(79), "x\r|\r\r|# one") == "x\r|\r"
  expect bare(python(79), "x\r") == "x\r"
}

import system { FakeLog, FakeStdout }

test "the demo folds its line, rejoins it and finds the word" {
  var stdout = FakeStdout.new()
  code = with Console = edit stdout, Log = FakeLog.new() { main() }
  expect code == 0
  expect stdout.out.utf8_lossy().lines() == [
    "Call Warn(Level(2, 5), _",
    `   "The ""north"" pump has " & _`,
    `  "stopped, so call the engineer", True)`,
    `Call Warn(Level(2, 5), "The ""north"" pump has stopped, so call the engineer", True)`,
    "The engineer is at line 3, column 25.",
  ]
}

test "a new line of Basic begins with its statement's indentation" {
  (line, format) = ("    Call Warn(level, pump_name, reason)\n", Format { ..basic, limit: 30 })
  folded = linefold.fold(line, format)
  expect folded == "    Call Warn(level, _\n       pump_name, reason)\n"
  expect linefold.rejoin(folded, format).text == line
}

test "a line of Basic that has only a mark is continued" {
  source = "Call Warn(level, _\n{each(" ", "  ", "   ")}_\n  pump)\n"
  expect linefold.rejoin(source, basic).text == "Call Warn(level,pump)\n"
}

test "a line with only a mark and a comment is continued, if Basic continues past comments" {
  comments = [Comment { open: "'", is_remark: true }]
  format = Format { ..basic, comments, continues_past_comments: true }
  source = "    Call Warn(level, _\n      _ ' which pump\n      pump)\n"
  expect linefold.rejoin(source, format).text == "' which pump\n    Call Warn(level,   pump)\n"
}

test "a string of Basic that's split by hand can be split again" {
  format = Format { ..basic, limit: 24 }
  source = "    s = \"north \" & _\n      \"pump has stopped now\"\n"
  folded = linefold.fold(source, format)
  expect folded == "    s = \"north \" & _\n      \"pump has \" & _\n      \"stopped now\"\n"
  expect linefold.rejoin(each(source, folded), format).text
    == "    s = \"north pump has stopped now\"\n"
}

const turn = Turn { number: 1 }

test "a backlog ends with the last whole change that's within its bound" {
  (waited_for, rest) = ("FLIGHTS\nREOPEN a\r\nCOMMIT 1\n", "DRAFT\nREOPEN b")
  var backlog = Backlog(turn, waited_for.size + rest.size)
  backlog.measure(waited_for + rest + each("", "\n", "\nREOPEN c\n"))
  expect backlog.unmeasured() is none

  backlog.advance(waited_for.size - 1)
  expect not backlog.is_done()
  backlog.advance(1)
  expect backlog.is_done()
}

test "a backlog that can't be measured is done once its bound has run" {
  var backlog = Backlog(turn, 20)
  backlog.advance(8)
  expect backlog.unmeasured() == 12 and not backlog.is_done()
  backlog.advance(each(12, 13))
  expect backlog.is_done()
}

const due = Moment.epoch() + 100h

// In `marks`, "x" is a miss and "v" is a success. The target is 2.
fn tally_of(marks: Str, at: Moment = due) -> Tally {
  var tally = Tally {}
  for number, mark in marks.bytes { tally.count(number, mark == 'v', 2, at) }
  tally
}

test "right answers needn't be in a row, and the one that reaches the target finishes" {
  expect tally_of("vxx") == Tally { answered: 3, right: 1, last_number: 2 }
  expect tally_of("vxxv") == Tally { answered: 4, right: 2, last_number: 3, finished_at: due }
}

test "unfinished work is only overdue once the due time has passed" {
  expect tally_of("").status(due, now: due) is :not_started
  expect tally_of(each("x", "v")).status(due, now: due) is :started
  expect tally_of(each("", "v")).status(due, now: due + 1ms) is :overdue
}

test "work that's finished at the due time is on time, whenever it's looked at" {
  now = each(due - 1h, due + 1000h)
  expect tally_of("vv", at: due).status(due, now) is :done
  expect tally_of("vv", at: due + 1ms).status(due, now) is :done_late
}

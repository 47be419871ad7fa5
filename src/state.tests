// These tests break each rule in `State.rules` on purpose. The mutations never do, so nothing else
// would notice if a rule were weakened or removed.

// Tess teaches Room 5.
fn sample_state() -> State {
  var sample = State {}
  sample.classes.insert("room-5", class_of("tess"))
  sample
}

fn class_of(teacher_id: Str) -> Class {
  Class { teacher_id, name: "Room 5", code: "code of {teacher_id}" }
}

table role_of(user_id: Str) -> Role {
  "admin"         => :admin
  "tess" or "tom" => :teacher
  else            => :pupil
}

// Returns the name of the rule that stops `user_id` from making this edit, or "" if none does.
fn broken_rule(user_id: Str, make_edit: fn(edit State)) -> Text {
  before = sample_state()
  var after = copy before
  var tx = saved_state.fake_tx(user_id, Moment.epoch(), role_of(user_id).rank())
  make_edit(edit after)
  saved_state.run_rules(before, after, edit tx)
  if tx.broken_rule is some(rule) { "{rule.text()}" } else { "" }
}

test "only an admin can set someone else's name" {
  expect broken_rule(each("ann", "admin"), db => db.names.put("ann", "Ann")) == ""
  expect broken_rule(each("bo", "tess"), db => db.names.put("ann", "Ann")).contains("else's name")
}

test "only its teacher can set up a class" {
  rule = "only its teacher can set up a class"
  expect broken_rule(each("tess", "admin"), db => db.classes.put("room-5", Class {
    ..class_of("tess"),
    name: "Owls",
  })) == ""

  expect broken_rule(each("tom", "ann"), db => db.classes.remove("room-5")).contains(rule)
  expect broken_rule("tom", db => db.classes.put("room-5", class_of("tom"))).contains(rule)
  expect broken_rule("ann", db => db.classes.put("room-6", class_of("ann"))).contains(rule)
}

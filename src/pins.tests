import ./samples { reader, tx_for }

test "a backlog of mentions is carried over whole" {
  var pins = Pins {}
  (first_day, next_day) = (time.date(Moment.epoch()), time.date(Moment.epoch() + 24h))
  for i in 0..20_000 { pins.mention("ann", "{i}", first_day) }
  expect pins.due_on(reader("ann"), next_day).size == 20_000

  pins.open(reader("ann"), "200")
  due = pins.due_on(reader("ann"), next_day)
  expect due.size == 19_999 and not due.has("200")
}

// Returns whether the rules let `name` make this edit, when post 1 is required and mentions Ann.
fn is_allowed(name: Str, make_edit: fn(edit Pins)) -> Bool {
  var before = Pins {}
  before.mention("ann", "1", time.date(Moment.epoch()))
  before.add_required("1", Moment.epoch())
  var after = copy before, tx = tx_for(name, if name == "head" { head_role } else { 0 })
  make_edit(edit after)
  tx.skip_proof()  // This may break a rule on purpose.
  after.guard_rules(before, edit tx)
  tx.broken_rule is none
}

test "a mention stays for as long as its member does" {
  expect not is_allowed("bo", pins => pins.mentions.remove(("ann", "1")))
}

test "nobody opens a post for someone else" {
  expect is_allowed("ann", pins => pins.open(reader("ann"), "1"))
  expect not is_allowed("bo", pins => pins.open(reader("ann"), "1"))
}

test "only the lab head sets the required reading" {
  name = each("head", "ann")
  expect is_allowed(name, pins => pins.add_required("2", Moment.epoch())) == (name == "head")
  expect is_allowed(name, pins => pins.remove_required("1")) == (name == "head")
}

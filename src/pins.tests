import ./readers

fn tx_for(name: Str) -> Tx { saved_state.fake_tx(name, Moment.epoch()) }

fn reader(name: Str) -> Reader { readers.of_change(tx_for(name)) }

// Returns whether the rules let `name` make this edit, when post 1 mentions Ann.
fn is_allowed(name: Str, make_edit: fn(edit Pins)) -> Bool {
  var before = Pins {}
  before.mention("ann", "1", time.date(Moment.epoch()))
  var after = copy before, tx = tx_for(name)
  make_edit(edit after)
  after.guard_rules(before, edit tx)
  tx.broken_rule is none
}

test "a mention is never taken back" {
  expect not is_allowed("bo", pins => pins.mentions.remove(("ann", "1")))
}

test "nobody opens a post for someone else" {
  expect is_allowed("ann", pins => pins.open(reader("ann"), "1"))
  expect not is_allowed("bo", pins => pins.open(reader("ann"), "1"))
}

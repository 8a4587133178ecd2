import ./samples { tx_for }

test "heads who were saved without a number come first, in the order that they joined" {
  var heads = Heads {}
  for id in ["third", "fourth"] { heads.appoint(tx_for(id, head_role)) }
  lab = ["fourth", "first", "ann", "third", "second"].map(id => {
    Member { id, name: id, role: if id == "ann" { 0 } else { head_role } }
  })

  appointed = ["first", "second", "third", "fourth"]
  for i, id in appointed {
    for j, other_id in appointed { expect heads.is_earlier(lab, id, other_id) == (i < j) }
    expect not heads.is_earlier(lab, id, "ann") and not heads.is_earlier(lab, id, "stranger")
  }
}

test "a head's number never changes" {
  var before = Heads {}, tx = tx_for("first", head_role)
  before.appoint(tx)
  var after = copy before
  after.numbers.put("first", 2)
  tx.skip_proof()  // This breaks a rule on purpose.
  after.guard_rules(before, edit tx)
  expect tx.broken_rule is not none
}

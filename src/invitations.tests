import ./samples { tx_for }

test "only the lab head invites" {
  for role in [0, head_role] {
    var invitations = Invitations {}, tx = tx_for("ann", role)
    _ = invitations.issue(tx)
    tx.skip_proof()  // This may break a rule on purpose.
    invitations.guard_rules(Invitations {}, edit tx)
    expect (tx.broken_rule is none) == (role == head_role)
  }
}

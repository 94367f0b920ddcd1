import server/saved_state

test "a second admin is found, however many members joined in between" {
  var tx = saved_state.fake_tx("", Moment.epoch())
  ids = List.filled_by(2_001, at => {
    members.add_account(edit tx, "member {at}", members.no_password(), database).id
  })

  members.set_role(edit tx, ids[0], Role.admin.rank, members.allowed_by_app(), database)
  expect is_only_admin(tx.members, ids[0]) and not is_only_admin(tx.members, ids[1])
  members.set_role(edit tx, ids[2_000], Role.admin.rank, members.allowed_by_app(), database)
  expect not is_only_admin(tx.members, ids[0]) and not is_only_admin(tx.members, ids[2_000])
}

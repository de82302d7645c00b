test "members are found by role, however many there are" {
  var tx = saved_state.fake_tx("", Moment.epoch()), expected = List<Text>()
  for number in 0..1_200 {
    id = members.add_account(edit tx, "member {number}", members.no_password(), database).id
    members.set_role(edit tx, id, number % 3, members.allowed_by_app(), database)
    if number % 3 != constructor_role { expected.push(id) }
  }

  expect with_role_from(tx.members, editor_role).map(member => member.id).sorted()
    == expected.sorted()
}

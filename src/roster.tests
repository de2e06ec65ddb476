fn handle(slot: u32, generation: u32) -> Node { Node { slot, generation, scene_id: 7 } }

test "a node that takes a deleted one's slot has another id" {
  var roster = Roster.new()
  (first, second) = (roster.mention(handle(1, 1)), roster.mention(handle(1, 2)))
  expect roster.node(first) == handle(1, 1) and roster.node(second) == handle(1, 2)
}

test "an id follows its node to each new handle" {
  var roster = Roster.new()
  id = roster.mention(handle(1, 1))
  expect roster.renew(id, handle(5, 3)) == handle(1, 1)
  expect roster.renew(id, handle(1, 2)) == handle(5, 3)
  expect roster.node(id) == handle(1, 2) and roster.mention(handle(1, 2)) == id
}

test "a node leaves nothing behind once its last mention is released" {
  var roster = Roster.new()
  id = roster.mention(handle(1, 1))
  _ = roster.renew(id, handle(2, 1))
  _ = roster.mention(handle(2, 1))
  roster.release(id)
  expect roster.node(id) == handle(2, 1)
  roster.release(id)
  expect roster.is_empty()
}

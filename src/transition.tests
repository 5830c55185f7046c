import ./description

test "each task gets its role, and the most urgent comes first" {
  changes = description.parse("""
    task pump priority 1 period 9 cost 1
    task guard priority 2 period 9 cost 1
    task brake priority 3 period 9 cost 1
    task unused priority 4 period 9 cost 1
    mode a pump guard
    mode b guard brake
    mode c unused
    """).changes

  expect members(changes[0]).map(member => "{member.task.name} {member.role}")
    == ["brake incoming", "guard shared", "pump outgoing"]
}

test "tasks of equal priority are in their modes' order, and not in order of name or declaration" {
  changes = description.parse("""
    task a priority 1 period 9 cost 1
    task b priority 1 period 9 cost 1
    task c priority 1 period 9 cost 1
    task d priority 1 period 9 cost 1
    task e priority 1 period 9 cost 1
    mode first  d e
    mode second b e c a
    """).changes

  expect members(changes[0]).map(member => member.task.name) == ["d", "e", "b", "c", "a"]
  expect members(changes[1]).map(member => member.task.name) == ["b", "e", "c", "a", "d"]
}

test "a trip gives each task its role, and has two members for one that it starts again" {
  described = description.parse("""
    task a   priority 1 period 9 cost 1
    task b   priority 2 period 9 cost 1
    task s   priority 3 period 9 cost 1
    task ab  priority 4 period 9 cost 1
    task as  priority 5 period 9 cost 1
    task bs  priority 6 period 9 cost 1
    task abs priority 7 period 9 cost 1
    mode a a ab as abs
    mode b b ab bs abs
    mode s s as bs abs
    trip s
    """)

  stop = described.trip else panic("there's a trip line")
  expect trip_members(described.changes[0], stop).map(member => "{member.task.name} {member.role}")
    == [
      "abs shared",
      "bs incoming",
      "as outgoing",
      "ab trip_outgoing",
      "b passing",
      "a outgoing",
      "as trip_incoming",
      "s trip_incoming",
    ]
}

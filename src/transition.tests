import ./description

test "each task gets its role, and the most urgent comes first" {
  changes = description.parse("""
    task pump priority 1 period 9 cost 1
    task guard priority 2 period 9 cost 1
    task brake priority 3 period 9 cost 1
    task unused priority 4 period 9 cost 1
    mode a pump guard
    mode b guard brake
    """)

  expect members(changes[0]).map(member => "{member.task.name} {member.role}")
    == ["brake incoming", "guard shared", "pump outgoing"]
}

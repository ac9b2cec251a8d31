import ./fixtures { Sketch, family }

test "the most that are alive at once is found" (root: Sketch, others: List<Sketch>) {
  script = family(root, others)
  alive =
    List.filled_by(script.tick_count(), tick => script.roles.count(role => role.is_alive(tick)))
  expect script.most_alive() == alive.max()
}

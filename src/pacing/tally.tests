test "waits are ranked in whatever order they come, and a failure's is left out" {
  var tally = Tally.new()
  tally.add(:success, 3s)
  tally.add(:failure, 2s)
  for wait in [1001us, 0s, 1010us] { tally.add(:success, wait) }
  expect [1, 2, 3, 4, 5].map(rank => tally.at_rank(rank))
    == [:waited(0s), :waited(1010us), :waited(1010us), :waited(3s), :unanswered]
}

test "memory levels off, though no two waits are the same" {
  var tally = Tally.new()
  for micros in 0..=100_000 { tally.add(:success, micros * 1us) }
  expect tally.by_wait.size == 1001 + 900 + 900
}

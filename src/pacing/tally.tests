test "waits are ranked in whatever order they come, and a failure has no wait" {
  var tally = Tally.new()
  waits: List<Duration?> = [3s, none, 1001us, 0s, 1010us]
  for wait in waits { tally.add(wait) }
  expect [1, 2, 3, 4, 5].map(rank => tally.at_rank(rank))
    == [:waited(0s), :waited(1010us), :waited(1010us), :waited(3s), :unanswered]
}

test "memory levels off, though no two waits are the same" {
  var tally = Tally.new()
  for micros in 0..=100_000 { tally.add(micros * 1us) }
  expect tally.by_wait.size == 1001 + 900 + 900
}

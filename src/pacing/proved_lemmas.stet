// Steps toward the claims in proved.stet.

part of proved

proof fn fewer_are_within(
  better: Told,
  worse: Told,
  lost: [Finish],
  curve: Curve,
  part: Part,
  limit: Duration,
) {
  require is_permutation(better.successes(), worse.successes() + lost)
  claim worse.rounded_within(curve, part, limit) <= better.rounded_within(curve, part, limit)

  prove better.rounded_within(curve, part, limit)
    == better.successes().count(each => each.is_within(curve, part, limit))
  prove worse.rounded_within(curve, part, limit)
    == worse.successes().count(each => each.is_within(curve, part, limit))
}

proof fn fewer_are_good(better: Told, worse: Told, lost: [Finish], longest: Duration) {
  require is_permutation(better.successes(), worse.successes() + lost)
  claim worse.good(longest) <= better.good(longest)

  prove better.good(longest) == better.successes().count(each => each.wait <= longest)
}

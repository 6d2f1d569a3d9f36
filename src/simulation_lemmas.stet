// Steps toward the claims in simulation.stet.

part of simulation

proof fn response_added(
  before: [Response],
  after: [Response],
  added: Response,
  in_flight: Map<Int, Request>,
) {
  require answer_each_once(before, in_flight) and not in_flight.has(added.number)
  require is_permutation(after, before + [added])
  claim every response in after { response == added or before.has(response) }
  claim have_distinct_numbers(after)

  prove before.count(other => other.number == added.number) == 0
}

proof fn response_removed(before: [Response], after: [Response], removed: Response) {
  require have_distinct_numbers(before) and is_permutation(after + [removed], before)
  claim every response in after { response.number != removed.number and before.has(response) }
  claim have_distinct_numbers(after)
}

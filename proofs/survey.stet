// Why counting the full visits shows whether any combination was left out.
part of survey

proof fn counts_full_visits(inputs: any Inputs, visits: [Visit]) {
  claim if is_plan(inputs, visits)
      and visits.count(visit => visit.is_full) == inputs.summary_count() {
    every index in 0..inputs.summary_count() {
      visits.any(visit => visit.index == index and visit.is_full)
    }
  }
}

// Why counting the calls on vaguer inputs shows whether any was left out.
part of plan

// The visits to the combinations before `end` can't make more vaguer calls than those have vaguer
// inputs. If they make that many, they leave none out.
pub proof fn counts_vaguer_inputs(inputs: any Inputs, visits: [Visit], end: Int) {
  require end >= 0 and is_selection(visits, end)
  require every visit in visits { visit.vaguer_calls <= inputs.vaguer_inputs(visit.index) }
  decreases end
  claim visits.sum(visit => visit.vaguer_calls) <= vaguer_before(inputs, end)
  claim if visits.sum(visit => visit.vaguer_calls) == vaguer_before(inputs, end) {
    every index in 0..end {
      inputs.vaguer_inputs(index) == 0
        or visits.any(
          visit => visit.index == index and visit.vaguer_calls == inputs.vaguer_inputs(index)
        )
    }
  }

  if end > 0 {
    if visits.find_where(visit => visit.index == end - 1) is some(at) {
      counts_vaguer_inputs(inputs, visits.without(at), end - 1)
    } else {
      counts_vaguer_inputs(inputs, visits, end - 1)
    }
  }
}

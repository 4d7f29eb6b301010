// Counting the calls that a check makes. Put `with Calls = Counter {}` at the top of the file, wrap
// what each form returns in `counted`, and then ask `calls_made()`.

// This is a port because two closures can't add to one count.
pub port Calls {
  add()
  take_count() -> Int
}

pub data Counter { count: Int = 0 }

pub Counter is Calls {
  fn add(edit self) { @count += 1 }
  fn take_count(edit self) -> Int { replace(edit @count, 0) }
}

pub fn counted<T: Owned>(take returned: T) -> T {
  Calls.add()
  returned
}

// How many calls were counted since this was last asked.
pub fn calls_made() -> Int { Calls.take_count() }

// A sample keeps back a call for each input, if its budget is at least ten for each.
pub fn sample_calls(budget: Int, inputs: Int) -> Int {
  if budget >= 10 * inputs { budget - inputs } else { budget }
}

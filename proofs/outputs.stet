// Why tuples can be compared a part at a time.
part of outputs

// A value that only `narrow` holds in one part would make a new tuple with the rest of `first`.
proof fn allows_by_part<Left: Outputs + Owned, Right: Outputs + Owned>(
  pair: Pair<Left, Right>,
  wide: (Left.Summary, Right.Summary),
  narrow: (Left.Summary, Right.Summary),
  first: (Left.Value, Right.Value)?,
) {
  claim if first is some(allowed) and pair.has_value(allowed) and pair.holds(narrow, allowed) {
    allows_all(pair, wide, narrow)
      == (allows_all(pair.left, wide.0, narrow.0) and allows_all(pair.right, wide.1, narrow.1))
  }

  allowed = first else return
  if not allows_all(pair, wide, narrow) { return }
  prove every value: Left.Value {
    if pair.has_value((value, allowed.1)) and pair.holds(narrow, (value, allowed.1)) {
      pair.holds(wide, (value, allowed.1))
    }
  }

  prove every value: Right.Value {
    if pair.has_value((allowed.0, value)) and pair.holds(narrow, (allowed.0, value)) {
      pair.holds(wide, (allowed.0, value))
    }
  }
}

// Why the two outcomes have twice as many vaguer inputs as one does.
part of branches

proof fn doubles<In: Inputs + Owned>(branches: Branches<In>, end: Int) {
  require end >= 0
  decreases end
  claim vaguer_before(branches, 2 * end) == 2 * vaguer_before(branches.inputs, end)

  if end > 0 { doubles(branches, end - 1) }
}

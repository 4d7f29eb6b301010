// Why counting members shows whether a summary has gained any.
part of domain

proof fn counts_members<V: Owned + Copy, S: Owned + Copy>(
  domain: Domain<V, S>,
  narrow: S,
  wide: S,
) {
  spec fewer = domain.values.filter(value => domain.membership(narrow, value))
  spec more = domain.values.filter(value => domain.membership(wide, value))
  spec is_subset = every value in domain.values {
    if domain.membership(narrow, value) { domain.membership(wide, value) }
  }

  claim if is_subset {
    fewer.size <= more.size
      and (fewer.size < more.size) == any value in domain.values {
        domain.membership(wide, value) and not domain.membership(narrow, value)
      }
  }
}

// The lemma behind each lookup that uses an index. None of this is in the built program.

// The rows that an index has found are those that a walk through the whole table would pick, in
// the same order. `all` is the table's `entries()`. This can't take the table itself, whose keys
// need a trait that the prover doesn't allow beside `Exact`.
pub proof fn are_the_rows<K: Exact + Ordered, V: Exact>(
  all: [(K, V)],
  found: [(K, V)],
  is_wanted: fn(V) -> Bool,
) {
  spec expected = all.filter(row => is_wanted(row.1))

  require all.strictly_sorted((a, b) => a.0 < b.0), found.strictly_sorted((a, b) => a.0 < b.0)
  require every row in found {
    is_wanted(row.1) and any other in all { identical(row, other) }
  }

  require every (key, value) in all {
    if is_wanted(value) { found.any(row => row.0 == key) }
  }

  claim identical(found, expected)

  same_members_sorted(found, expected, (a, b) => a.0 < b.0)
}

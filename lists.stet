// Terms for claims about any list.

// Whether no two of the items are equal.
pub spec fn are_distinct<T: Equal + Exact>(xs: [T]) -> Bool {
  every j in 0..xs.size {
    every i in 0..j { xs[i] != xs[j] }
  }
}

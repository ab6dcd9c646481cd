// What claims say of any list. None of this is compiled.

internal spec fn has_no_repeats<T: Equal>(items: [T]) -> Bool {
  every i in 0..items.size {
    every j in 0..i { items[i] != items[j] }
  }
}

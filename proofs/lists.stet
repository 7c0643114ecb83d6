// What claims say of any list.

pub spec fn are_different<T: Exact + Equal>(items: [T]) -> Bool {
  every later in 0..items.size {
    every earlier in 0..later { items[earlier] != items[later] }
  }
}

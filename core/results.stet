// Gathers the results of threads, which can't return them or change what they capture.

pub port Results<T: Owned> {
  // Returns how many results there now are.
  add(thread: Size, take result: T) -> Size
  take_in_order() -> List<T>
}

pub locked type Gathered<T: Owned> { pub results: List<(Size, T)> = [] }

pub Gathered<T> is Results<T> {
  fn add(edit self, thread: Size, take result: T) -> Size {
    @results.push((thread, result))
    @results.size
  }

  fn take_in_order(edit self) -> List<T> {
    @results.sort_by_int(entry => entry.0)
    var in_order = List<T>()
    for (_, result) in take replace(edit @results, []) { in_order.push(result) }
    in_order
  }
}

// A chunk's items, along with its number. Only a read of that chunk can make one, and nothing can
// change it, so no other module can give a search the wrong chunk's items.

pub type Loaded<Item: Owned> { pub readonly chunk: Size, pub readonly items: List<Item> }

// Reads a chunk. `items` is only there to be reused as memory.
pub inline fn Loaded.read<Item: Owned, E>(
  chunk: Size,
  take items: List<Item>,
  read: fn(Size, edit List<Item>) fails E,
) -> Loaded<Item> fails E {
  // The chunk is read once, into an empty list, and just what a good read left there is kept.
  claim call_read.calls.size == 1 except [read]
  claim before call_read<Item>(asked, list, _) { asked == chunk and list.is_empty() } except [read]
  claim if succeeds {
    result.chunk == chunk
      and any call_read<Item>(_, list, _) returned _ { identical(list, result.items) }
  } except [read]

  items.clear()
  call_read(chunk, edit items, read)
  Loaded { chunk, items }
}

// A claim can't name the calls of a parameter, so those above name this.
inline fn call_read<Item: Owned, E>(
  chunk: Size,
  edit items: List<Item>,
  read: fn(Size, edit List<Item>) fails E,
) fails E {
  read(chunk, edit items)
}

// Returns an empty list that has this one's memory.
pub fn Loaded.into_memory(take self) -> List<Item> {
  var items = take @items
  items.clear()
  items
}

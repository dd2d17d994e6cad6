// Grows the long lists that are read at random.

// A list gets huge pages once it has room for several megabytes, but only for the part that it has
// yet to write. Without them, finding a page takes longer than reading it. So this grows a list in
// one leap while it's still small. The room costs nothing until it's used.
const small_count = 4_096
const large_count = 131_072

pub inline fn push_to_table<T>(edit items: List<T>, take item: T) {
  if items.size == small_count {
    var larger = List<T>()
    larger.reserve_exact(large_count)
    larger.append(items.take())
    items = larger
  }

  items.push(item)
}

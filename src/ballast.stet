// Memory that an actor holds only to be seen holding it.
import ./usage { Amount, mib }

// The allocator gives a freed list back to Linux only if it has at least this much room. Room
// that has never been written to takes no memory.
pub const slab_bytes = 32 * mib

// Past its first huge page a slab takes whole ones, so an odd remainder gets a slab of its own.
const huge_page_bytes = 2 * mib

pub type Ballast { slabs: List<List<u8>> = [] }

pub fn Ballast.new() -> Ballast { Ballast {} }

fn slab_sizes(bytes: Amount) -> List<Int> {
  claim result.sum() == bytes and every size in result { 0 <= size <= slab_bytes }

  rest = bytes % slab_bytes
  odd = rest % huge_page_bytes
  List.filled(bytes / slab_bytes, Int(slab_bytes)) + [rest - odd, odd]
}

pub spec fn Ballast.size(self) -> Int { @slabs.sum(slab => slab.size) }

// Frees before it allocates, so it never holds more than the larger of the old and new sizes.
pub fn Ballast.resize(edit self, bytes: Amount) {
  claim @size() == bytes

  sizes = slab_sizes(bytes)
  @slabs.truncate(sizes.size)
  @slabs.grow_to(sizes.size, [])
  for index, size in sizes {
    if @slabs[index].size > size { @slabs[index] = List<u8>() }
  }

  for index, size in sizes {
    edit slab = @slabs[index]
    if slab.is_empty() and size > 0 { slab.reserve(slab_bytes) }
    slab.grow_to(size, 0xa5)  // Zeros might not be given real pages.
  }
}

type SmallAmount = Int where 0 <= it <= 1 << 36

test "the slabs add up to what was asked for" (bytes: SmallAmount) {
  expect slab_sizes(bytes).sum() == bytes
}

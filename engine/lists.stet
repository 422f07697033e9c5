// Keeps many short lists end to end, which saves an allocation and 20 bytes for each.

pub type Lists<T: Plain + Copy> { pub readonly items: List<T> = [], bounds: List<u32> = [0] }

pub fn Lists.new() -> Lists<T> { Lists {} }

pub fn Lists.count(self) -> Size { @bounds.size - 1 }

pub inline fn Lists.get(self, index: Size) -> [T] { @items[@bounds[index]..@bounds[index + 1]] }

pub fn Lists.push(edit self, items: [T]) { @push_mapped(items, item => item) }

pub fn Lists.push_mapped<T: Plain + Copy, U: Any>(edit self, items: [U], convert: fn(U) -> T) {
  for item in items { @items.push(convert(item)) }
  @bounds.push(u32(@items.size))
}

pub fn Lists.reserve(edit self, list_count: Int, item_count: Int) {
  @items.reserve_exact(item_count)
  @bounds.reserve_exact(list_count)
}

pub fn Lists.shrink_to_fit(edit self) {
  @items.shrink_to_fit()
  @bounds.shrink_to_fit()
}

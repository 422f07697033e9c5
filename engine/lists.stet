// Keeps many short lists end to end, which saves an allocation and 20 bytes for each.

pub type Lists<T: Plain + Copy> {
  pub readonly items: List<T> = [],
  bounds: List<u32> = [0],
  pub readonly all: ProofOnly<List<List<T>>> = proof_only([]),  // The lists that these stand for.
}
  claim @bounds.size == @all.size + 1 and @bounds[@all.size] == @items.size
  claim every at in 0..@all.size {
    @bounds[at] <= @bounds[at + 1] <= @items.size
      and identical(@all[at], @items[@bounds[at]..@bounds[at + 1]])
  }

pub fn Lists.new() -> Lists<T> {
  claim result.all.size == 0

  Lists {}
}

pub fn Lists.count(self) -> Size {
  claim result == @all.size

  @bounds.size - 1
}

pub inline fn Lists.get(self, index: Size) -> [T] {
  claim index < @all.size and identical(result, @all[index])

  @items[@bounds[index]..@bounds[index + 1]]
}

pub fn Lists.push(edit self, items: [T]) {
  claim identical(@all, old @all + [items])

  @push_mapped(items, item => item)
}

pub fn Lists.push_mapped<T: Plain + Copy, U: Any>(edit self, items: [U], convert: fn(U) -> T) {
  claim identical(@all, old @all + [items.map(item => convert(item))])

  spec start = @items.size
  for item in items { @items.push(convert(item)) }
  @bounds.push(u32(@items.size))
  @all = proof_only(@all + [@items[start..]])
}

pub fn Lists.reserve(edit self, list_count: Int, item_count: Int) {
  @items.reserve_exact(item_count)
  @bounds.reserve_exact(list_count)
}

pub fn Lists.shrink_to_fit(edit self) {
  @items.shrink_to_fit()
  @bounds.shrink_to_fit()
}

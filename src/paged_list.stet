// A list that's cheap to copy. Copies share their pages, and a change copies one page at most.

const page_size = 256

// Claims see it as the plain list `items`.
pub type PagedList<T: Copy + Owned> {
  pub readonly size: Size = 0,
  pub readonly items: ProofOnly<List<T>> = proof_only([]),
  pages: List<Frozen<List<T>>> = [],
}
  claim @size == @items.size and @pages.size == (@size + page_size - 1) / page_size
  claim every number, page in @pages {
    page.value.size == min(page_size, @size - number * page_size)
  }

  claim every index, item in @items {
    identical(@pages[index / page_size].value[index % page_size], item)
  }

pub fn PagedList.new<T: Copy + Owned>() -> PagedList<T> {
  claim result.size == 0

  PagedList<T> {}
}

pub fn PagedList.at(self, index: Int) -> read T {
  require 0 <= index < @size
  claim identical(result, @items[index])

  @pages[index / page_size].value[index % page_size]
}

pub fn PagedList.set(edit self, index: Int, take item: T) {
  require 0 <= index < @size
  claim identical(@items, (old @items)[..index] + [item] + (old @items)[index + 1..])

  @items = proof_only(@items[..index] + [item] + @items[index + 1..])
  @pages[index / page_size].edit_value(page => page[index % page_size] = item)
}

pub fn PagedList.push(edit self, take item: T) {
  claim identical(@items, old @items + [item])

  @items = proof_only(@items + [item])
  if @size % page_size == 0 { @pages.push(Frozen.of(List<T>())) }
  @pages[@size / page_size].edit_value(page => page.push(item))
  @size += 1
}

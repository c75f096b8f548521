// Puts patches together from their parts. They're numbered as they're first met, and when two turn
// out to touch, the later one is merged into the earlier.
import ./picture { Rect }

pub data Patch { bounds: Rect, pixel_count: Size }

pub type PatchSet {
  found: List<Patch> = [],
  merged_into: List<Size> = [],  // A patch that hasn't been merged has its own number here.
}
  claim @merged_into.size == @found.size
  claim every number, target in @merged_into { target <= number }

spec fn PatchSet.is_current(self, number: Int) -> Bool {
  0 <= number < @found.size and @merged_into[number] == number
}

spec fn PatchSet.count_in(self, number: Int) -> Int {
  if @is_current(number) { @found[number].pixel_count } else { 0 }
}

pub spec fn PatchSet.pixel_count(self) -> Int {
  range_list(0, @found.size).sum(number => @count_in(number))
}

pub spec fn PatchSet.covers(self, x: Size, y: Size) -> Bool {
  any number in 0..@found.size { @is_current(number) and @found[number].bounds.has(x, y) }
}

pub spec fn PatchSet.covers_all_of(self, earlier: PatchSet) -> Bool {
  every x: Size {
    every y: Size {
      if earlier.covers(x, y) { @covers(x, y) }
    }
  }
}

pub fn PatchSet.new() -> PatchSet {
  claim result.pixel_count() == 0

  PatchSet {}
}

// Makes one patch of a new part and its neighbors, and returns its number.
pub fn PatchSet.join(edit self, part: Patch, neighbors: [Size]) -> Size {
  claim @pixel_count() == (old self).pixel_count() + part.pixel_count
  claim @covers_all_of(old self)
  claim every x: Size {
    every y: Size {
      if part.bounds.has(x, y) { @covers(x, y) }
    }
  }

  if neighbors.is_empty() { return @push(part) }
  var earliest = @current_number(neighbors[0])
  @add_to(earliest, part)
  for neighbor in neighbors[1..] {
    number = @current_number(neighbor)
    if number != earliest { @merge(min(number, earliest), max(number, earliest)) }
    earliest = min(number, earliest)
  }

  earliest
}

fn PatchSet.push(edit self, part: Patch) -> Size {
  claim @pixel_count() == (old self).pixel_count() + part.pixel_count and @covers_all_of(old self)
  claim @is_current(result) and @found[result] == part

  number = @found.size
  @merged_into.push(number)
  @found.push(part)
  number
}

fn PatchSet.add_to(edit self, number: Size, part: Patch) {
  proved require @is_current(number)
  claim @pixel_count() == (old self).pixel_count() + part.pixel_count and @covers_all_of(old self)
  claim @merged_into == old @merged_into
  claim @found == (old @found).with_item_at(number, @found[number])
  claim @found[number].bounds == (old @found)[number].bounds.union(part.bounds)

  edit patch = @found[number]
  patch.bounds = patch.bounds.union(part.bounds)
  patch.pixel_count += part.pixel_count
  proof one_count_differs(old self, self, number)
}

fn PatchSet.merge(edit self, earlier: Size, later: Size) {
  proved require earlier < later and @is_current(earlier) and @is_current(later)
  claim @is_current(earlier)
    and @pixel_count() == (old self).pixel_count()
    and @covers_all_of(old self)

  @add_to(earlier, @found[later])
  spec counted_twice = self
  @merged_into[later] = earlier
  proof one_count_differs(counted_twice, self, later)
}

// It shortens the chain of merges as it follows it.
fn PatchSet.current_number(edit self, first_number: Size) -> Size {
  claim @is_current(result) and @has_same_patches(old self)
  claim @pixel_count() == (old self).pixel_count() and @covers_all_of(old self)

  var number = first_number
  while @merged_into[number] != number {
    @merged_into[number] = @merged_into[@merged_into[number]]
    number = @merged_into[number]
  }

  number
}

spec fn PatchSet.has_same_patches(self, other: PatchSet) -> Bool {
  @found == other.found
    and every number in 0..@found.size { @is_current(number) == other.is_current(number) }
}

proof fn one_count_differs(a: PatchSet, b: PatchSet, number: Int) {
  require 0 <= number < a.found.size, a.found.size == b.found.size
  require every other in 0..a.found.size {
    other == number or a.count_in(other) == b.count_in(other)
  }

  claim a.pixel_count() - a.count_in(number) == b.pixel_count() - b.count_in(number)

  sum_differs_at(range_list(0, a.found.size), number, n => a.count_in(n), n => b.count_in(n))
}

pub spec fn is_in_patch(patches: [Patch], x: Size, y: Size) -> Bool {
  any patch in patches { patch.bounds.has(x, y) }
}

// Returns the largest patch first.
pub fn PatchSet.list(self) -> List<Patch> {
  claim result.sum(patch => patch.pixel_count) == @pixel_count()
  claim every x: Size {
    every y: Size {
      if @covers(x, y) { is_in_patch(result, x, y) }
    }
  }

  var patches = List<Patch>()
  for number, patch in @found {
    invariant every n in 0..number {
      if @is_current(n) { patches.has(@found[n]) }
    }

    if @merged_into[number] == number { patches.push(patch) }
  }

  patches.sorted_by(patch => -patch.pixel_count)
}

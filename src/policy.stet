// The operator's choices, and the sizes that follow from them. Memory is in bytes.

pub type Count = Int where 1 <= it <= 1 << 32
pub type Memory = Size where it >= 1

pub data Policy {
  memory_limit: Memory,
  max_jobs: Count,
  max_group_size: Count,
  min_shared: Count,
  retries: u8,
  base_memory: Memory,
  build_memory_per_photo: Memory,
  join_memory_per_photo: Memory,
}

// The size of a full group, which is smaller than was asked for if memory is short.
pub fn Policy.group_size(self) -> Size {
  claim result <= @max_group_size
  claim result == 0 or @base_memory + result * @build_memory_per_photo <= @memory_limit
  claim result == @max_group_size
    or @base_memory + (result + 1) * @build_memory_per_photo > @memory_limit

  if @base_memory > @memory_limit { return 0 }
  min(@max_group_size, (@memory_limit - @base_memory) / @build_memory_per_photo)
}

// A group needs room for the photographs that it shares, and for as many new ones.
pub fn Policy.smallest_group_size(self) -> Size { 2 * @min_shared }
pub fn Policy.is_workable(self) -> Bool { @group_size() >= @smallest_group_size() }

// How many photographs a group borrows. It's more than a join needs, as some may not be placed.
pub fn Policy.anchor_size(self) -> Size { min(2 * @min_shared, @group_size() / 2) }

// These return none if the job wouldn't fit even when running alone.
pub fn Policy.build_memory(self, photos: Size) -> Size? { @memory(photos, @build_memory_per_photo) }
pub fn Policy.join_memory(self, photos: Size) -> Size? { @memory(photos, @join_memory_per_photo) }

fn Policy.memory(self, photos: Size, per_photo: Memory) -> Size? {
  claim (result is none) == (@base_memory + photos * per_photo > @memory_limit)
  claim if result is some(memory) { memory == @base_memory + photos * per_photo }

  needed = i128(photos) * per_photo + @base_memory
  if needed > @memory_limit { none } else { Size(needed) }
}

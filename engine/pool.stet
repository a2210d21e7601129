// Values in numbered slots. Slots are reused, so memory follows the most values that were ever
// held at once, and not how many have come and gone.

pub type Pool<T: Owned> { values: List<T?>, vacant: List<u32> }

pub fn Pool.new() -> Pool<T> { Pool { values: [], vacant: [] } }

pub fn Pool.add(edit self, take value: T) -> u32 {
  if @vacant.pop() is some(slot) {
    @values[slot] = value
    return slot
  }

  @values.push(value)
  u32(@values.size - 1)
}

pub fn Pool.at(self, slot: u32) -> edit T { @values[slot] else panic("the slot is vacant") }

pub fn Pool.remove(edit self, slot: u32) -> T {
  value = @values[slot].take() else panic("the slot is vacant")
  @vacant.push(slot)
  value
}

// Values in numbered slots. Slots are reused, so memory follows the most values that were ever
// held at once, and not how many have come and gone.

pub type Pool<T: Owned> { values: List<T?>, vacant: List<u32> }
  claim @values.size <= 1 << 32
  // Only empty slots are handed out again, and each only once.
  claim every slot in @vacant { slot < @values.size and @values[slot] is none }
  claim every j in 0..@vacant.size {
    every i in 0..j { @vacant[i] != @vacant[j] }
  }

pub spec fn Pool.get(self, slot: u32) -> T? {
  if slot < @values.size { @values[slot] } else { none }
}

// The slot that `add` will hand out again, if any is free.
pub spec fn Pool.last_freed(self) -> u32? { @vacant.last() }

pub spec fn Pool.count(self, matches: fn(T) -> Bool) -> Int {
  @values.count(held => held is some(value) and matches(value))
}

pub spec fn Pool.sum(self, amount: fn(T) -> Int) -> Int {
  @values.sum(held => if held is some(value) { amount(value) } else { 0 })
}

pub fn Pool.new() -> Pool<T> {
  claim every slot: u32 { result.get(slot) is none }

  Pool { values: [], vacant: [] }
}

pub fn Pool.add(edit self, take value: T) -> u32 {
  claim (old self).get(result) is none and identical(@get(result), some(value))
  claim if (old self).last_freed() is some(slot) { result == slot }
  claim every other: u32 {
    other == result or identical(@get(other), (old self).get(other))
  }

  if @vacant.pop() is some(slot) {
    @values[slot] = value
    return slot
  }

  @values.push(value)
  u32(@values.size - 1)
}

pub fn Pool.at(self, slot: u32) -> edit T { @values[slot] else panic("the slot is vacant") }

pub fn Pool.remove(edit self, slot: u32) -> T {
  claim identical((old self).get(slot), some(result)) and @get(slot) is none
  claim @last_freed() == slot
  claim every other: u32 {
    other == slot or identical(@get(other), (old self).get(other))
  }

  value = @values[slot].take() else panic("the slot is vacant")
  @vacant.push(slot)
  value
}

// Hands out the numbers below a fixed size, for use as indexes into a preallocated table.

// The first `free` items of the stack are the numbers that aren't taken.
pub type Pool { stack: List<u32>, pub readonly free: Size, pub readonly is_taken: List<Bool> }
  claim @free <= @stack.size and @stack.size == @is_taken.size and @stack.size <= 1 << 32
  claim @free == @is_taken.count(is_taken => not is_taken)
  claim every i in 0..@free { @stack[i] < @is_taken.size and not @is_taken[@stack[i]] }
  claim every i in 0..@free {
    every j in 0..i { @stack[i] != @stack[j] }
  }

pub fn Pool.new(size: Size) -> Pool {
  require size <= 1 << 32
  claim result.size() == size and result.free == size

  Pool {
    stack: List.filled_by(size, i => u32(size - 1 - i)),
    free: size,
    is_taken: List.filled(size, false),
  }
}

pub fn Pool.size(self) -> Size { @is_taken.size }

// Returns a number that nobody holds, or none if all are taken.
pub fn Pool.acquire(edit self) -> u32? {
  claim (result is none) == (old @is_taken).all(is_taken => is_taken)
  claim if result is some(number) {
    number < @size()
      and not (old @is_taken)[number]
      and @is_taken == (old @is_taken).with_item_at(number, true)
      and @free == old @free - 1
  } else {
    self == old self and @free == 0
  }

  if @free == 0 { return none }
  @free -= 1
  number = @stack[@free]
  @is_taken[number] = true
  number
}

pub fn Pool.release(edit self, number: u32) {
  require number < @size() and @is_taken[number]
  claim @is_taken == (old @is_taken).with_item_at(number, false) and @free == old @free + 1

  @is_taken[number] = false
  @stack[@free] = number
  @free += 1
}

test "a released number is used again, and an empty pool gives nothing" {
  var pool = Pool(2)
  expect pool.acquire() == 0 and pool.acquire() == 1 and pool.acquire() is none
  pool.release(0)
  expect pool.acquire() == 0 and pool.free == 0
}

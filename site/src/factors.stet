// What it means for carton sizes to share a factor, and how that sets the spacing of their totals.
import ./field { CartonSize }

part proofs/factors

// This many eggs would leave none over, in any of the sizes.
pub spec fn fills_all(eggs: Int, sizes: [CartonSize]) -> Bool {
  every size in sizes { eggs % size == 0 }
}

pub spec fn are_coprime(one: Int, other: Int) -> Bool {
  every factor in 2..=other { one % factor != 0 or other % factor != 0 }
}

pub spec fn share_no_factor(sizes: [CartonSize]) -> Bool {
  every later in 0..sizes.size {
    every earlier in 0..later { are_coprime(sizes[earlier], sizes[later]) }
  }
}

pub spec fn product_of(sizes: [CartonSize]) -> Int {
  claim result >= 1

  last = sizes.last() else return 1
  product_of(sizes[..sizes.size - 1]) * last
}

// The least common multiple of the sizes.
pub fn spacing_of(sizes: [CartonSize]) -> Int {
  claim 1 <= result <= product_of(sizes)
  claim every eggs: Int {
    if eggs >= 0 { (eggs % result == 0) == fills_all(eggs, sizes) }
  }

  claim (result == product_of(sizes)) == share_no_factor(sizes)

  var spacing = 1
  for at, size in sizes {
    invariant every eggs: Int {
      if eggs >= 0 { (eggs % spacing == 0) == fills_all(eggs, sizes[..at]) }
    }

    // Once a factor is shared, the spacing never catches up with the product.
    invariant (spacing == product_of(sizes[..at])) == share_no_factor(sizes[..at])

    shared = spacing.gcd(size)
    wider = spacing / shared * size
    prove shared == common_factor(spacing, size) by {
      divides_both(spacing, size)
      is_greatest(spacing, size, shared)
    }

    proof one_more_size(sizes[..at], size, spacing, shared, wider)
    prove every eggs: Int {
      if eggs >= 0 {
        (eggs % wider == 0) == (eggs % spacing == 0 and eggs % size == 0)
      }
    } by {
      common_multiple(spacing, size, shared, wider, eggs)
    }

    spacing = wider
  }

  spacing
}

// The Chinese remainder theorem, or the half of it that the puzzle needs.
pub proof fn leftovers_tell_apart(sizes: [CartonSize], one: Size, other: Size) {
  require share_no_factor(sizes)
  require 1 <= one < other <= product_of(sizes)
  claim any size in sizes { one % size != other % size }

  if every size in sizes { one % size == other % size } { multiple_of_product(sizes, other - one) }
}

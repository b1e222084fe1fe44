part of factors

// Euclid's algorithm.
spec fn common_factor(one: Int, other: Int) -> Int {
  require one >= 1, other >= 0
  decreases other
  claim result >= 1

  if other == 0 { one } else { common_factor(other, one % other) }
}

proof fn factor_of_factor(small: Int, middle: Int, large: Int) {
  require small >= 1, middle >= 1, large >= 0
  claim if middle % small == 0 and large % middle == 0 { large % small == 0 }
}

proof fn divides_both(one: Int, other: Int) {
  require one >= 1, other >= 0
  decreases other
  claim one % common_factor(one, other) == 0 and other % common_factor(one, other) == 0

  if other > 0 { divides_both(other, one % other) }
}

proof fn euclids_lemma(one: Int, other: Int, times: Int, factor: Int) {
  require one >= 1, other >= 0, times >= 0, factor >= 1
  require (one * times) % factor == 0, (other * times) % factor == 0
  decreases other
  claim (common_factor(one, other) * times) % factor == 0

  if other > 0 { euclids_lemma(other, one % other, times, factor) }
}

// `shared` is the greatest factor of both numbers, and `wider` their least common multiple.
spec fn is_widened(spacing: Int, size: Int, shared: Int, wider: Int) -> Bool {
  spacing >= 1
    and size >= 1
    and shared >= 1
    and spacing % shared == 0
    and size % shared == 0
    and shared == common_factor(spacing, size)
    and wider == spacing / shared * size
}

proof fn common_multiple(spacing: Int, size: Int, shared: Int, wider: Int, eggs: Int) {
  require is_widened(spacing, size, shared, wider), wider >= 1, eggs >= 0
  claim (eggs % wider == 0) == (eggs % spacing == 0 and eggs % size == 0)

  if eggs % spacing == 0 and eggs % size == 0 {
    times = eggs / spacing
    euclids_lemma(spacing, size, times, size)
  }
}

// A size that shares no factor with any of the others shares none with their product.
proof fn coprime_to_product(sizes: [CartonSize], size: CartonSize, factor: Int) {
  require every other in sizes { are_coprime(other, size) }
  require factor >= 1, size % factor == 0, product_of(sizes) % factor == 0
  claim factor == 1

  if sizes.last() is some(last) {
    rest = sizes[..sizes.size - 1]
    divides_both(last, size)
    euclids_lemma(last, size, product_of(rest), factor)
    coprime_to_product(rest, size, factor)
  }
}

proof fn one_more_size(
  sizes: [CartonSize],
  size: CartonSize,
  spacing: Int,
  shared: Int,
  wider: Int,
) {
  require is_widened(spacing, size, shared, wider)
  require spacing <= product_of(sizes), fills_all(spacing, sizes)
  claim 1 <= wider <= product_of(sizes) * size
  claim (wider == product_of(sizes) * size)
    == (spacing == product_of(sizes) and every other in sizes { are_coprime(other, size) })

  if spacing == product_of(sizes) and every other in sizes { are_coprime(other, size) } {
    coprime_to_product(sizes, size, shared)
  }

  if shared == 1 {
    prove every other in sizes {
      every factor in 2..=size { other % factor != 0 or size % factor != 0 }
    } by {
      factor_of_factor(factor, other, spacing)
      is_greatest(spacing, size, factor)
    }
  }
}

proof fn is_greatest(one: Int, other: Int, factor: Int) {
  require one >= 1, other >= 0, factor >= 1
  claim if one % factor == 0 and other % factor == 0 { common_factor(one, other) % factor == 0 }

  if one % factor == 0 and other % factor == 0 { euclids_lemma(one, other, 1, factor) }
}

proof fn multiple_of_product(sizes: [CartonSize], eggs: Int) {
  require share_no_factor(sizes), eggs >= 0, fills_all(eggs, sizes)
  claim eggs % product_of(sizes) == 0

  if sizes.last() is some(last) {
    rest = sizes[..sizes.size - 1]
    multiple_of_product(rest, eggs)
    divides_both(product_of(rest), last)
    coprime_to_product(rest, last, common_factor(product_of(rest), last))
    common_multiple(product_of(rest), last, 1, product_of(sizes), eggs)
  }
}

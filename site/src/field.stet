// The field of possible totals, and the clues that dim it.
import ./factors { are_coprime, fills_all, product_of, share_no_factor, spacing_of }

pub const most_eggs = 100_000

pub type Total = Int where 1 <= it <= most_eggs
pub type CartonSize = Int where 2 <= it <= 30

// The whole heap went into cartons of `size`, and `left_over` eggs didn't fill one.
pub data Clue { size: CartonSize, left_over: Int }

pub fn Clue.allows(self, total: Int) -> Bool { total % @size == @left_over }

pub type Field {
  pub readonly limit: Total,
  pub readonly clues: List<Clue>,
  pub readonly lit: List<Int>,
}
  // A total is lit exactly when it's in range and would leave every remainder that was seen.
  claim every total: Int {
    @lit.has(total)
      == (1 <= total <= @limit and every clue in @clues { total % clue.size == clue.left_over })
  }
  // None is listed twice, so the size of the list is how many are lit.
  claim every later in 0..@lit.size {
    every earlier in 0..later { @lit[earlier] < @lit[later] }
  }

pub fn Field.new(limit: Total) -> Field {
  claim result.limit == limit and result.clues.is_empty()

  Field { limit, clues: [], lit: List.filled_by(limit, index => index + 1) }
}

pub fn Field.learn(edit self, clue: Clue) {
  claim @limit == old @limit and @clues == old @clues + [clue]

  @lit = @lit.filter(total => clue.allows(total))
  @clues.push(clue)
}

// The last total that's lit, once there's only one.
pub fn Field.answer(self) -> Int? {
  if @lit.size == 1 { @lit[0] } else { none }
}

// The first of the clues' sizes to share a factor with an earlier one, and the first such one.
pub fn Field.sharing_pair(self) -> (CartonSize, CartonSize)? {
  claim (result is none) == share_no_factor(@sizes())
  claim if result is some((earlier, later)) {
    @sizes().has(earlier) and @sizes().has(later) and not are_coprime(earlier, later)
  }

  for index, later in @clues {
    earlier = @clues[..index].first_where(clue => clue.size.gcd(later.size) > 1) else continue
    prove not are_coprime(earlier.size, later.size)
    return (earlier.size, later.size)
  }

  none
}

pub fn Field.solves_puzzle(self) -> Bool {
  claim result == (@lit.size == 1 and share_no_factor(@sizes()))

  @answer() is not none and @sharing_pair() is none
}

// The position of the first clue that dimmed a total.
pub fn Field.objection(self, total: Int) -> Int? {
  claim if 1 <= total <= @limit { (result is none) == @lit.has(total) }
  claim if result is some(at) {
    0 <= at < @clues.size
      and total % @clues[at].size != @clues[at].left_over
      and every clue in @clues[..at] { total % clue.size == clue.left_over }
  }

  @clues.find_where(clue => not clue.allows(total))
}

// A total is `just_dimmed` if only the latest clue rules it out.
pub type Standing = lit | just_dimmed | dim

pub fn Field.standing(self, total: Int) -> Standing {
  claim if 1 <= total <= @limit { (result == :lit) == @lit.has(total) }

  objection = @objection(total) else return :lit
  if objection == @clues.size - 1 { :just_dimmed } else { :dim }
}

// How far apart the lit totals are.
pub fn Field.spacing(self) -> Int {
  claim 1 <= result <= product_of(@sizes())
  claim (result == product_of(@sizes())) == share_no_factor(@sizes())
  claim comes_round_every(result, @clues)
  claim every one in @lit {
    every other in 1..=@limit { @lit.has(other) == ((other - one).abs() % result == 0) }
  }

  spacing_for(@clues)
}

// How far apart the totals that fit some clues are.
pub fn spacing_for(clues: [Clue]) -> Int {
  spec sizes = clues.map(clue => clue.size)
  claim comes_round_every(result, clues)

  prove every one: Size {
    every other: Size {
      leave_alike(one, other, clues) == fills_all((other - one).abs(), sizes)
    }
  }

  spacing_of(clues.map(clue => clue.size))
}

pub spec fn Field.sizes(self) -> [CartonSize] { @clues.map(clue => clue.size) }

// Two heaps of any size leave the same leftovers just if they're a multiple of `eggs` apart.
pub spec fn comes_round_every(eggs: Int, clues: [Clue]) -> Bool {
  eggs >= 1 and every one: Size {
    every other: Size {
      leave_alike(one, other, clues) == ((other - one).abs() % eggs == 0)
    }
  }
}

spec fn leave_alike(one: Int, other: Int, clues: [Clue]) -> Bool {
  every clue in clues { one % clue.size == other % clue.size }
}

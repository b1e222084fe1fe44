part of advice

proof fn same_refusal(one: Game, other: Game, spot: Spot) {
  require looks_alike(one, other)
  claim one.refusal_at(spot) == other.refusal_at(spot)
}

proof fn same_missed_unpacker(one: Game, other: Game, spot: Spot) {
  require looks_alike(one, other)
  claim missed_unpacker(one, spot) == missed_unpacker(other, spot)

  size = one.stock.stations[spot].load.carton_size
  filter_same(one.floor.bays(), bay => has_made(one, bay, size), bay => has_made(other, bay, size))
  prove makers_of(one, size) == makers_of(other, size)
}

proof fn same_jam(one: Game, other: Game) {
  require looks_alike(one, other)
  claim jam(one) == jam(other)

  prove every spot: Spot {
    one.refusal_at(spot) == other.refusal_at(spot)
      and missed_unpacker(one, spot) == missed_unpacker(other, spot)
  } by {
    same_refusal(one, other, spot)
    same_missed_unpacker(one, other, spot)
  }

  jammed = all_spots.first_where(at => one.refusal_at(at) is not none) else return
  prove all_spots.first_where(at => other.refusal_at(at) is not none) == jammed
  prove flaw_behind_jam(one.floor, one.field.clues, jammed)
    == flaw_behind_jam(other.floor, other.field.clues, jammed)
}

proof fn same_eggs_for(one: Game, other: Game, spot: Spot, packer: Spot) {
  require looks_alike(one, other)
  claim has_eggs_for(one, spot, packer) == has_eggs_for(other, spot, packer)
}

proof fn same_pouring(one: Game, other: Game) {
  require looks_alike(one, other)
  claim pouring(one) == pouring(other)

  busy = awaited_packer(one)?.spot else return
  prove every spot: Spot {
    has_eggs_for(one, spot, busy) == has_eggs_for(other, spot, busy)
  } by {
    same_eggs_for(one, other, spot, busy)
  }
}

proof fn same_stranded_leftovers(one: Game, other: Game) {
  require looks_alike(one, other)
  claim stranded_leftovers(one) == stranded_leftovers(other)

  prove one.floor.packers_from(hopper) == other.floor.packers_from(hopper)
  prove every earlier: Packer {
    every later: Packer {
      stranded_between(one, earlier, later) == stranded_between(other, earlier, later)
    }
  }
}

proof fn same_idle_bay(one: Game, other: Game) {
  require looks_alike(one, other)
  claim idle_bay(one) == idle_bay(other)
}

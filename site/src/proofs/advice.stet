part of advice

proof fn same_refusal(one: Game, other: Game, spot: Spot) {
  require looks_alike(one, other)
  claim one.refusal_at(spot) == other.refusal_at(spot)
}

proof fn same_missed_unpacker(one: Game, other: Game, spot: Spot) {
  require looks_alike(one, other)
  claim missed_unpacker(one, spot) == missed_unpacker(other, spot)

  size = one.stock.stations[spot].load.carton_size
  filter_same(
    one.floor.bays(),
    bay => size_at(one, bay) == size and one.stock.stations[bay].taken > 0,
    bay => size_at(other, bay) == size and other.stock.stations[bay].taken > 0,
  )
  prove makers_of(one, size) == makers_of(other, size)
}

proof fn same_jam(one: Game, other: Game) {
  require looks_alike(one, other)
  claim jam(one) == jam(other)

  prove every spot: Spot {
    one.refusal_at(spot) == other.refusal_at(spot)
      and missed_unpacker(one, spot) == missed_unpacker(other, spot)
  } by {
    same_refusal(one, other, spot)
    same_missed_unpacker(one, other, spot)
  }
}

proof fn same_eggs_for(one: Game, other: Game, spot: Spot, packer: Spot) {
  require looks_alike(one, other)
  claim has_eggs_for(one, spot, packer) == has_eggs_for(other, spot, packer)
}

proof fn same_pouring(one: Game, other: Game) {
  require looks_alike(one, other)
  claim pouring(one) == pouring(other)

  busy = packers_in_line(one).first_where(spot => one.stock.clue_at(spot) is none) else return
  prove every spot: Spot {
    has_eggs_for(one, spot, busy) == has_eggs_for(other, spot, busy)
  } by {
    same_eggs_for(one, other, spot, busy)
  }
}

proof fn same_idle_bay(one: Game, other: Game) {
  require looks_alike(one, other)
  claim idle_bay(one) == idle_bay(other)
}

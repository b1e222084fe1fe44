// One square's machine, and the eggs that are on it.
import ./field { CartonSize }

// A belt only carries. So does bare floor, as far as the eggs are concerned.
pub type Machine = belt | unpacker | packer(size: CartonSize)

pub data Load { loose: Size = 0, cartons: Size = 0, carton_size: CartonSize = 2 }

pub fn Load.boxed(self) -> Int { @cartons * @carton_size }
pub fn Load.eggs(self) -> Int { @loose + @boxed() }

// If there were cartons, there still are, and of the same size.
pub spec fn keeps_cartons(before: Load, after: Load) -> Bool {
  before.cartons == 0 or (after.cartons > 0 and after.carton_size == before.carton_size)
}

// At a packer, the loose eggs are those in its tray, and `taken` counts all that it has been given.
// `tray_mark` is how full the tray was after the last of them.
//
// `stage` only ever rises for an egg, and does so at each packer. A packer takes eggs only from a
// lower stage than its own, so a belt that loops back can't have any of them counted twice.
pub data Station {
  machine: Machine = :belt,
  load: Load = Load {},
  taken: Size = 0,
  tray_mark: Int = 0,
  stage: Int = 0,
}

// A packer holds only full cartons of its own size, and its tray has what didn't fill one until
// that's sent on. An unpacker holds no cartons at all.
pub spec fn is_packed_properly(station: Station, total: Int) -> Bool {
  match station.machine {
    :packer(size) => station.tray_mark == station.taken % size
      and (station.taken == total or station.load.loose == station.tray_mark)
      and (station.load.cartons == 0 or station.load.carton_size == size)
      and (station.taken > 0 or station.load.cartons == 0)
    :unpacker => station.taken == 0 and station.load.cartons == 0
    :belt => station.taken == 0
  }
}

pub type Refusal = still_boxed | already_counted | other_cartons

// Why this station won't take a load that comes from the given stage.
pub fn Station.refusal(self, load: Load, stage: Int) -> Refusal? {
  // Nothing is refused without its reason.
  claim match result {
    some(:still_boxed) => @machine is :packer(_) and load.cartons > 0
    some(:already_counted) => @machine is :packer(_) and @taken > 0 and stage >= @stage
    some(:other_cartons) =>
      min(load.cartons, @load.cartons) > 0 and load.carton_size != @load.carton_size
    none => true
  }

  if @machine is :packer(_) {
    if @taken > 0 and stage >= @stage { return :already_counted }
    if load.cartons > 0 { return :still_boxed }
  }

  if load.cartons > 0 and @load.cartons > 0 and load.carton_size != @load.carton_size {
    return :other_cartons
  }

  none
}

pub fn Station.receive(edit self, load: Load, stage: Int) {
  proved require @refusal(load, stage) is none

  // An unpacker spills every egg loose.
  claim if @machine == :unpacker { @load.loose == old @load.loose + load.eggs() }

  match @machine {
    :packer(size) => {
      if @taken == 0 { @stage = stage + 1 }
      @taken += load.loose
      tray = @load.loose + load.loose
      @load = Load { loose: tray % size, cartons: @load.cartons + tray / size, carton_size: size }
      @tray_mark = @load.loose
    }
    :unpacker => {
      @join_stage(stage)
      @load.loose += load.eggs()
    }
    :belt => {
      @join_stage(stage)
      if load.cartons > 0 { @load.carton_size = load.carton_size }
      @load.cartons += load.cartons
      @load.loose += load.loose
    }
  }
}

fn Station.join_stage(edit self, stage: Int) {
  @stage = if @load.eggs() == 0 { stage } else { max(@stage, stage) }
}

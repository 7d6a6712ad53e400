// The packing line and its rules. Stations and belt positions count from 0, at the kitchen's end.
import ./carton { Carton, Order, meets }
import ./chocolate { Chocolate }
import ./players { Player, player_named }
import ./refusals { Refusal }

part proofs/line

// How many trays a packer can reach. As many again lie between the kitchen and the first station.
pub const reach = 5
const tray_numbers = 100

// Speeds are in steps a minute.
const starting_speed = 15
const speed_per_box = 2
const top_speed = 300
type Speed = Int where starting_speed <= it <= top_speed

// After this many steps with nothing shipped, the belt loses half of the speed that it has gained.
// Otherwise a line that never empties would stay too fast to play.
const steps_before_easing = 60

// On a longer line, two trays would have the same number.
pub type StationCount = Int where 1 <= it <= 19

// Identifies a connection, whether or not it has a station.
pub type GuestId = Int

pub data Packer { guest: GuestId, name: Text }

pub fn Packer.player(self) -> Player { player_named(@name) }

pub data Station {
  packer: Packer? = none,
  kept_for: Text? = none,  // the name of a packer who has left it, and may come back
  hand: Chocolate? = none,
  carton: Carton,
}

pub fn Station.is_free(self) -> Bool { @packer is none and @kept_for is none }

fn Station.is_kept_for(self, player: Player) -> Bool {
  @kept_for is some(name) and player_named(name) == player
}

// Chocolates that only need counting. Just the proofs know which ones they are.
pub type Pile { pub readonly count: Size = 0, pieces: ProofOnly<List<Chocolate>> = proof_only([]) }
  claim @count == @pieces.size

fn Pile.add(edit self, piece: Chocolate) {
  @count += 1
  @pieces = proof_only(@pieces + [piece])
}

fn Pile.add_carton(edit self, carton: Carton) {
  proved require meets(carton.slots, carton.order)
  claim every kind: Chocolate {
    @copies(kind) == (old self).copies(kind) + copies(carton.slots, kind)
  }

  for slot in carton.slots {
    if slot is some(piece) { @add(piece) }
  }
}

spec fn Pile.copies(self, kind: Chocolate) -> Int { @pieces.count(piece => piece == kind) }

spec fn copies(places: [Chocolate?], kind: Chocolate) -> Int {
  places.count(place => place == some(kind))
}

spec fn Station.copies(self, kind: Chocolate) -> Int {
  copies(@carton.slots, kind) + if @hand == some(kind) { 1 } else { 0 }
}

pub type Line {
  pub readonly stations: List<Station>,
  pub readonly belt: List<Chocolate?>,  // what's on the tray at each position
  pub readonly made: Pile = Pile {},    // all that has left the kitchen
  pub readonly shipped: Pile = Pile {},
  pub readonly eaten: Pile = Pile {},
  pub readonly floor: Pile = Pile {},
  pub readonly boxes_shipped: Size = 0,
  pub readonly speed: Speed = starting_speed,
  steps_toward_easing: Size = 0,  // since a box last shipped, or the belt last eased

  // For each position, the station whose packer gave up the piece there, and hasn't moved since.
  pub readonly given_up_by: List<Size?>,
}
  claim @belt.size == reach * (@stations.size + 1) and @given_up_by.size == @belt.size
  claim @belt.size <= tray_numbers
  claim every station in @stations { station.kept_for is none or station.packer is none }

  // No guest works two stations.
  claim every at, station in @stations {
    every other in 0..at {
      station.packer is none or station.packer?.guest != @stations[other].packer?.guest
    }
  }

  // Everything that leaves the kitchen is somewhere, and nothing is copied or turns into another
  // kind.
  claim every kind: Chocolate {
    @made.copies(kind)
      == copies(@belt, kind)
        + @stations.sum(station => station.copies(kind))
        + @shipped.copies(kind)
        + @eaten.copies(kind)
        + @floor.copies(kind)
  }
  claim @made.count
    == @belt.count(tray => tray is not none)
      + @stations.count(station => station.hand is not none)
      + @stations.sum(station => station.carton.filled_slots())
      + @shipped.count
      + @eaten.count
      + @floor.count

// A station reaches the positions in `reach_start(at)..reach_end(at)`.
pub fn reach_start(at: Size) -> Size { reach * (at + 1) }
pub fn reach_end(at: Size) -> Size { reach * (at + 2) }

// The station that reaches a position, if one does.
pub fn station_reaching(position: Size) -> Size? { Size.of(position / reach - 1) }

// Builds a line with an empty belt, and a station for each order.
pub fn Line.new(orders: [Order]) -> Line {
  require StationCount.of(orders.size) is not none

  tray_count = reach_end(orders.size - 1)
  Line {
    stations: orders.map(order => Station { carton: Carton(order) }),
    belt: List.filled(tray_count, none),
    given_up_by: List.filled(tray_count, none),
  }
}

// Moves every tray along by one. The last one tips onto the floor, and `fresh` rides the first.
pub fn Line.step(edit self, fresh: Chocolate) {
  claim @stations == old @stations
  claim @belt[0] == some(fresh)
  claim every kind: Chocolate {
    @made.copies(kind) == (old @made).copies(kind) + Int(kind == fresh)
  }

  claim every position in 1..@belt.size {
    @belt[position] == (old @belt)[position - 1]
      and @tray_number(position) == (old self).tray_number(position - 1)
  }

  if @belt.remove(@belt.size - 1) is some(fallen) { @floor.add(fallen) }
  @belt.insert(0, fresh)
  @made.add(fresh)
  _ = @given_up_by.pop()
  @given_up_by.insert(0, none)

  @steps_toward_easing += 1
  if @steps_toward_easing >= steps_before_easing {
    @speed = (@speed + starting_speed) / 2
    @steps_toward_easing = 0
  }
}

pub fn Line.step_time(self) -> Duration { 1m / @speed }

pub fn Line.reset_speed(edit self) { @speed = starting_speed }

pub fn Line.is_staffed(self) -> Bool { @stations.any(station => station.packer is not none) }

// A tray keeps its number as it moves, so a command that's typed late can't get the wrong piece.
pub fn Line.tray_number(self, position: Size) -> Int {
  (@made.count - position).floor_mod(tray_numbers)
}

pub data Stocktake { on_belt: Int, held: Int, boxed: Int, eaten: Int, on_floor: Int }

// Counts what's in each place. Pieces that have shipped are still boxed.
pub fn Line.stocktake(self) -> Stocktake {
  claim result.on_belt + result.held + result.boxed + result.eaten + result.on_floor == @made.count

  Stocktake {
    on_belt: @belt.count(tray => tray is not none),
    held: @stations.count(station => station.hand is not none),
    boxed: @shipped.count + @stations.sum(station => station.carton.filled_slots()),
    eaten: @eaten.count,
    on_floor: @floor.count,
  }
}

pub fn Line.station_of(self, guest: GuestId) -> Size? {
  @stations.find_where(station => station.packer is some(packer) and packer.guest == guest)
}

fn Line.has_player(self, player: Player) -> Bool {
  @stations.any(station => station.packer is some(packer) and packer.player() == player)
}

// Puts a packer at the station they want, or else the one that's kept for them, or else the first
// free one, and returns it.
pub fn Line.join(edit self, take packer: Packer, wanted: Size?) -> Size {
  if @station_of(packer.guest) is not none { fail Refusal.already_joined }
  player = packer.player()
  if @has_player(player) { fail Refusal.name_taken }
  kept = @stations.find_where(station => station.is_kept_for(player))
  first_free = @stations.find_where(station => station.is_free())
  at = wanted else kept else first_free else fail Refusal.line_full
  if at >= @stations.size { fail Refusal.no_such_station }
  if @stations[at].packer is not none { fail Refusal.station_taken }
  if @stations[at].kept_for is some(name) and kept != at { fail Refusal.station_kept(name) }

  if kept is some(own) { @stations[own].kept_for = none }
  @stations[at].packer = packer
  at
}

// What the packer was holding falls on the floor. Their box stays for whoever comes next.
pub fn Line.leave(edit self, at: Size) {
  require at < @stations.size
  claim keeps_to_station(old self, self, at)
  claim @stations[at].packer is none

  if @stations[at].hand.take() is some(piece) { @floor.add(piece) }
  @stations[at].packer = none
  for edit giver in @given_up_by {
    if giver == at { giver = none }
  }

  if not @is_staffed() { @reset_speed() }
}

// The packer leaves, but the station and its box are kept for them.
pub fn Line.leave_and_keep(edit self, at: Size) {
  require at < @stations.size
  claim keeps_to_station(old self, self, at)
  claim @stations[at].packer is none

  name = @name_at(at)
  @leave(at)
  @stations[at].kept_for = name
}

// Whether no station is kept any longer, and they're otherwise as they were.
pub spec fn has_freed(before: [Station], after: [Station]) -> Bool {
  after.size == before.size
    and every at, station in before { after[at] == Station { ..station, kept_for: none } }
}

pub fn Line.free_kept_stations(edit self) {
  claim has_freed(old @stations, @stations)

  for edit station in @stations { station.kept_for = none }
}

// The stations that have a packer, starting at the kitchen.
pub fn Line.taken_stations(self) -> List<Size> {
  claim result == range_list(0, @stations.size).filter(at => @stations[at].packer is not none)
  claim every at in result { at < @stations.size and @stations[at].packer is not none }
  claim every at, station in @stations { station.packer is none or result.has(at) }
  claim every later, at in result {
    every earlier in 0..later { result[earlier] < at }
  }

  var taken = List<Size>()
  for at, station in @stations {
    if station.packer is not none { taken.push(at) }
  }

  taken
}

// Whether each taken station has what the next one had, the last has what the first had, and the
// free ones are as they were.
pub spec fn has_rotated(before: [Station], after: [Station], taken: [Size]) -> Bool {
  after.size == before.size
    and (every rank, at in taken {
      after.get(at) == before.get(taken.get(rank + 1) else taken[0])
    })
    and every at, station in before { station.packer is not none or after[at] == station }
}

// Moves each packer, with their hand and box, to the next taken station toward the kitchen. The
// nearest one trades places with each of the others in turn, and so ends up farthest along.
pub fn Line.rotate(edit self) {
  require @is_staffed()
  claim has_rotated(old @stations, @stations, (old self).taken_stations())
  claim identical(self, Line { ..old self, stations: @stations, given_up_by: @given_up_by })

  // Nobody is parted from their hand, box or order.
  claim is_permutation(@stations, old @stations)

  taken = @taken_stations()
  for i in 1..taken.size {
    // The packer who was nearest the kitchen is carried along, and those passed have moved up.
    invariant @stations[taken[i - 1]] == (old @stations)[taken[0]]
    invariant every rank, at in taken {
      if rank != i - 1 {
        @stations[at] == (old @stations)[taken[rank + Int(rank < i)]]
      }
    }

    invariant every at, station in old @stations { taken.has(at) or @stations[at] == station }

    @stations.swap(taken[i - 1], taken[i])
  }

  // A packer who's alone hasn't moved.
  if taken.size > 1 { @given_up_by = List.filled(@belt.size, none) }
}

// The name of the packer at a station that has one.
pub fn Line.name_at(self, at: Size) -> Text {
  @stations[at].packer?.name else panic("the station has no packer")
}

// Whether a move left alone the other stations, the belt that this one can't reach, and the record
// of what has left the kitchen.
pub spec fn keeps_to_station(before: Line, after: Line, at: Int) -> Bool {
  identical(after.made, before.made)
    and after.stations.size == before.stations.size
    and after.belt.size == before.belt.size
    and (every other, station in before.stations {
      other == at or after.stations[other] == station
    })
    and every position, tray in before.belt {
      position / reach == at + 1 or after.belt[position] == tray
    }
}

// Takes the piece on the tray that has this number, and returns the tray's position.
pub fn Line.pick_up(edit self, at: Size, number: Int) -> Size {
  require at < @stations.size
  claim keeps_to_station(old self, self, at)
  claim if succeeds {
    result / reach == at + 1
      and (old self).tray_number(result) == number
      and @stations[at].hand == (old @belt)[result]
  }

  // An empty hand can take any piece in reach, by the number that it's shown with.
  claim every position, tray in old @belt {
    if position / reach == at + 1 and tray is not none and (old @stations)[at].hand is none {
      if (old self).tray_number(position) == number { succeeds and result == position }
    }
  }

  if @stations[at].hand is not none { fail Refusal.hand_full }
  position = @find_in_reach(at, number) else fail Refusal.out_of_reach
  if @belt[position] is none { fail Refusal.tray_empty }
  @stations[at].hand = @belt[position].take()
  @given_up_by[position] = none
  position
}

fn Line.find_in_reach(self, at: Size, number: Int) -> Size? {
  for position in reach_start(at)..reach_end(at) {
    if @tray_number(position) == number { return position }
  }

  none
}

// Puts the held piece on the empty tray in reach that's farthest along, and returns its position.
pub fn Line.put_back(edit self, at: Size) -> Size {
  require at < @stations.size
  claim keeps_to_station(old self, self, at)

  if @stations[at].hand is none { fail Refusal.hand_empty }
  stretch = @belt[reach_start(at)..reach_end(at)]
  offset = stretch.find_last_where(tray => tray is none) else fail Refusal.no_empty_tray
  position = reach_start(at) + offset
  @belt[position] = @stations[at].hand.take()
  position
}

// Puts the held piece back, and records that this packer gave it up. Returns its position.
pub fn Line.give_up(edit self, at: Size) -> Size {
  require at < @stations.size
  claim keeps_to_station(old self, self, at)

  position = @put_back(at)
  @given_up_by[position] = at
  position
}

pub fn Line.eat(edit self, at: Size) -> Chocolate {
  require at < @stations.size
  claim keeps_to_station(old self, self, at)

  piece = @stations[at].hand.take() else fail Refusal.hand_empty
  @eaten.add(piece)
  piece
}

pub fn Line.drop(edit self, at: Size) -> Chocolate {
  require at < @stations.size
  claim keeps_to_station(old self, self, at)

  piece = @stations[at].hand.take() else fail Refusal.hand_empty
  @floor.add(piece)
  piece
}

// Puts the held piece in a slot, or else the first empty one. Whatever was there goes to the hand.
pub fn Line.put(edit self, at: Size, wanted: Size?) {
  require at < @stations.size
  claim keeps_to_station(old self, self, at)

  edit station = @stations[at]
  first_empty = station.carton.slots.find_where(slot => slot is none)
  slot = wanted else first_empty else fail Refusal.carton_full
  if slot >= station.carton.slots.size { fail Refusal.no_such_slot }
  if station.hand is none { fail Refusal.hand_empty }
  swap(edit station.hand, edit station.carton.slots[slot])
}

pub fn Line.lift(edit self, at: Size, slot: Size) {
  require at < @stations.size
  claim keeps_to_station(old self, self, at)

  edit station = @stations[at]
  if slot >= station.carton.slots.size { fail Refusal.no_such_slot }
  if station.carton.slots[slot] is none { fail Refusal.slot_empty }
  if station.hand is not none { fail Refusal.hand_full }
  station.hand = station.carton.slots[slot].take()
}

pub fn Line.swap_slots(edit self, at: Size, one: Size, other: Size) {
  require at < @stations.size
  claim keeps_to_station(old self, self, at)

  if max(one, other) >= @stations[at].carton.slots.size { fail Refusal.no_such_slot }
  @stations[at].carton.slots.swap(one, other)
}

// Sends off a finished box, and sets out an empty one for the next order.
pub fn Line.ship(edit self, at: Size, take next: Order) {
  require at < @stations.size
  claim keeps_to_station(old self, self, at)
  claim succeeds
    == meets((old self).stations[at].carton.slots, (old self).stations[at].carton.order)
  claim if fails { identical(self, old self) }
  claim if succeeds {
    @stations[at].carton.filled_slots() == 0
      and @shipped.count == old @shipped.count + (old @stations)[at].carton.order.size
  }

  claim if succeeds { @step_time() < (old self).step_time() or @speed == top_speed }

  carton = @stations[at].carton
  if not carton.is_ready() { fail Refusal.not_ready }
  @shipped.add_carton(carton)
  @stations[at].carton = Carton(next)
  @boxes_shipped += 1
  @speed = min(@speed + speed_per_box, top_speed)
  @steps_toward_easing = 0
}

// The packing line and its rules. Stations count from 0, starting at the kitchen.

pub type StationCount = Int where 1 <= it <= 19

// Identifies a connection, whether or not it has a station.
pub type GuestId = Int

pub data Packer { guest: GuestId, name: Text }
pub data Station { packer: Packer? = none }

// Why the line won't do what a player asked.
pub type Refusal =
  | not_joined
  | already_joined
  | name_taken
  | no_such_station
  | station_taken
  | line_full

pub type Line { pub readonly stations: List<Station> }

pub fn Line.new(station_count: StationCount) -> Line {
  Line { stations: List.filled(station_count, Station {}) }
}

pub fn Line.station_of(self, guest: GuestId) -> Size? {
  @stations.find_where(station => station.packer is some(packer) and packer.guest == guest)
}

fn Line.has_name(self, name: Str) -> Bool {
  @stations.any(
    station => station.packer is some(packer) and packer.name.equals_no_case_ascii(name)
  )
}

// Puts a packer at the station they want, or else the first free one, and returns it.
pub fn Line.join(edit self, take packer: Packer, wanted: Size?) -> Size {
  if @station_of(packer.guest) is not none { fail Refusal.already_joined }
  if @has_name(packer.name) { fail Refusal.name_taken }
  first_free = @stations.find_where(station => station.packer is none)
  at = wanted else first_free else fail Refusal.line_full
  if at >= @stations.size { fail Refusal.no_such_station }
  if @stations[at].packer is not none { fail Refusal.station_taken }
  @stations[at].packer = packer
  at
}

pub fn Line.leave(edit self, at: Size) {
  require at < @stations.size

  @stations[at].packer = none
}

// The name of the packer at a station that has one.
pub fn Line.name_at(self, at: Size) -> Text {
  @stations[at].packer?.name else panic("the station has no packer")
}

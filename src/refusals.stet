// Why the line or the game won't do what a player asked. src/wording.stet puts each into words.
pub type Refusal =
  | not_joined
  | already_joined
  | name_fixed(name: Text)
  | name_taken
  | no_such_station
  | station_taken
  | station_kept(name: Text)
  | line_full
  | out_of_reach
  | tray_empty
  | no_empty_tray
  | hand_full
  | hand_empty
  | no_such_slot
  | slot_empty
  | carton_full
  | nothing_to_pack
  | not_ready
  | shift_under_way

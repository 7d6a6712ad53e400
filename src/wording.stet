// The fixed things that the server says.
import ./command { Mistake }
import ./refusals { Refusal }

pub const welcome = """
  DOWN THE CHOCOLATE BELT
  Pack boxes from the belt, and spare a thought for the people farther along.
  Type `join NAME` to take a station, or `help`.
  """

pub const help = """
  join NAME [STATION]  take a station
  look (l, or Enter)   see your station
  board (b)            see what everyone lacks, and who should take what
  pack TRAY [SLOT] (p) move a piece from the belt to your box, as in `p 42`
  fill (f)             pack the pieces in reach that the board suggests to you
  take TRAY (t)        pick a piece off the belt; your hand holds one
  put [SLOT]           put it in your box, in exchange for whatever was there
  return (r)           put it on an empty tray, for someone farther along
  eat, drop            get rid of it
  lift SLOT, eat SLOT  take a piece out of your box
  swap SLOT SLOT       rearrange your box
  ship                 send off a finished box, which speeds up the belt
  shift [STEPS]        start a match, with a round of 40 steps (or 1 to 200) for each packer
  score                see the standings: +1 a piece shipped, +1 a spare, -2 a snatch
  say TEXT             talk to everyone
  quiet                stop or start the line that each arriving tray prints
  leave                give up your station, and watch
  quit                 hang up
  """

pub table mistake(kind: Mistake) -> Str {
  :unknown_command => "That isn't a command. Try `help`."
  :bad_name        => "Type `join NAME`, with a name of up to 16 letters (a to z) or digits."
  :bad_number      => "That isn't a number you can use there. Try `help`."
  :unprintable     => "That has characters that can't be shown."
}

pub table refusal(kind: Refusal) -> Text {
  :not_joined         => "You need a station first. Type `join NAME`."
  :already_joined     => "You have a station. To move, `leave` it first."
  :name_fixed(name)   => "You're {name} until this shift ends."
  :name_taken         => "Someone on the line has that name."
  :no_such_station    => "The line isn't that long."
  :station_taken      => "Someone is at that station."
  :station_kept(name) => "That station is kept for {name}."
  :line_full          => "Every station is taken. You'll hear when someone leaves."
  :out_of_reach       => "That tray isn't in your reach."
  :tray_empty         => "That tray is empty."
  :no_empty_tray      => "There's no empty tray in your reach."
  :hand_full          => "Your hand is full."
  :hand_empty         => "You aren't holding anything."
  :no_such_slot       => "Your box doesn't have that slot."
  :slot_empty         => "That slot is empty."
  :carton_full        => "Your box is full. Name a slot to exchange with."
  :nothing_to_pack    => "There's nothing to pack."
  :not_ready          => "Your box doesn't meet its order yet. `look` says why."
  :shift_under_way    => "A shift is already under way."
}

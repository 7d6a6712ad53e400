// One example comes first, and then the slow model of joins. src/main.tests has more examples.
import random
import ../carton { Carton }

test "a shift doesn't go on remembering a connection that has ended" {
  var game = game_with("dark nut star")
  for input in ["shift", each("look", "leave")] { _ = game.enter(ann, input) }
  _ = game.redial(ann)
  expect game.shift is some(shift) and shift.absentees.is_empty()
}

// The slow model of who may take which station, and under what name. It's empty between shifts.
data Roster {
  starters: List<Text> = [],
  kept: List<KeptBox> = [],
  last_seen_as: Map<GuestId, Text> = Map(),
}

data KeptBox { name: Text, at: Size, carton: Carton }

// Checks that no packer has been seen under another name, however they came by their station.
fn Roster.call_the_roll(edit self, line: Line) {
  for station in line.stations {
    packer = station.packer else continue
    if @last_seen_as.get(packer.guest) is some(name) {
      expect name.lower_ascii() == packer.name.lower_ascii()
    }

    @last_seen_as[packer.guest] = packer.name
  }
}

fn Roster.free_stations(self, line: Line) -> List<Size> {
  List
    .filled_by(line.stations.size, at => Size(at))
    .filter(at => line.stations[at].packer is none and not @kept.any(box => box.at == at))
}

// The first line of the reply to a `join`.
fn Roster.due_reply(self, game: Game, guest: GuestId, name: Str, wanted: Size?) -> Text {
  if game.line.station_of(guest) is not none { return wording.refusal(:already_joined) }
  if @last_seen_as.get(guest) is some(known) and not known.equals_no_case_ascii(name) {
    return "You're {known} until this shift ends."
  }

  if is_among(name, game.names()) { return wording.refusal(:name_taken) }
  own = @kept.first_where(box => box.name.equals_no_case_ascii(name))?.at
  free = @free_stations(game.line)
  at = wanted else own else free.first() else return wording.refusal(:line_full)
  if own == at or free.has(at) { return "* {name} steps up to station {at + 1}." }
  if @kept.first_where(box => box.at == at) is some(box) {
    return "That station is kept for {box.name}."
  }

  wording.refusal(if at < game.line.stations.size { :station_taken } else { :no_such_station })
}

// Makes a guest ask to join, checks the reply, and returns it.
fn Roster.join(edit self, edit game: Game, guest: GuestId, name: Str, wanted: Size?) -> Text {
  due = @due_reply(game, guest, name, wanted)
  _ = game.hear(guest)
  input = if wanted is some(at) { "join {name} {at + 1}" } else { "join {name}" }
  reply = game.enter(guest, input) catch Refusal(refusal) {
    expect wording.refusal(refusal) == due
    return due
  }

  expect reply.starts_with(due)
  @kept.retain(box => not box.name.equals_no_case_ascii(name))
  due
}

// `line` is the line just before a guest leaves or hangs up.
fn Roster.note_departure(edit self, line: Line, guest: GuestId) {
  at = line.station_of(guest) else return
  box = KeptBox { name: line.name_at(at), at, carton: line.stations[at].carton }
  if is_among(box.name, @starters) and box.carton.slots.any(slot => slot is not none) {
    @kept.push(box)
  }
}

test "however packers come and go, their stations and names are those of the slow model" {
  seed = each(0..4)
  var (game, guests) = long_game(seed, stations: 4, guests: 6)
  var rng = random.stream(seed, 1), roster = Roster {}, replies = ""
  names: List<Text> = ["ann", "Ann", "bob", "BOB", "cy", "Cy", "Dee", "eve"]
  for _ in 0..3000 {
    actor = rng.below(guests.size)
    guest = guests[actor]
    match rng.below(10) {
      0..=3 => {
        wanted: Size? = if rng.chance(0.5) { rng.below(5) } else { none }
        replies.add(roster.join(edit game, guest, names[rng.below(names.size)], wanted))
      }
      4 => {
        roster.note_departure(game.line, guest)
        guests[actor] = game.redial(guest)
      }
      5 => {
        roster.note_departure(game.line, guest)
        game.act(guest, :leave) catch _ { continue }
      }
      6 => {
        _ = game.enter(guest, "shift {rng.between(1, 4)}") catch _ { continue }
        roster.starters = game.names()
      }
      7 => game.advance()
      else => game.act(guest, :fill) catch _ { continue }
    }

    if game.shift is none { roster = Roster {} } else { roster.call_the_roll(game.line) }
    for box in roster.kept {
      station = game.line.stations[box.at]
      expect station.packer is none and station.carton == box.carton
    }

    free = roster.free_stations(game.line).map(at => "{at + 1}").join(" ")
    expect game.enter(guests[actor], "board")
      .contains("Free stations: {if free == "" { "none" } else { free }}\n")
  }

  for reply in ["steps up", "is kept for", "Every station", "You're"] {
    expect replies.count(reply) >= 10
  }
}

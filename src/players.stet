// Who's who. A *guest* is a connection, a *name* is as it was typed, and a *player* is whoever goes
// by a name. To tell whether two names are the same, compare their players.

pub type Player = distinct Text

// Names that differ only by case are the same player's.
pub fn player_named(name: Str) -> Player { Player(name.lower_ascii()) }

test "case and spacing don't matter, but a name keeps its case" {
  expect parse("  JOIN\tAnn  3 ") == :join("Ann", 2)
  expect parse("join ann") == :join("ann", none)
}

test "a name is one short, plain word" {
  name = each("", "a:b", "é", "a b c", "abcdefghijklmnopq")
  expect parse("join {name}") fails :bad_name
}

test "stations count from 1" {
  expect parse("join ann {each("0", "-1", "x", "99999999999999999999")}") fails :bad_number
}

test "any bytes are a command or a mistake" (input: List<u8>) {
  _ = parse(input) catch _ { return }
}

test "a tray can be typed as it's shown" {
  expect parse(each("take #07", "t 7")) == :move(:pick_up(7))
}

test "speech keeps its case and accents, but can't hold control characters" {
  expect parse("SAY Leave me the Praliné!") == :say("Leave me the Praliné!")
  expect parse("say a\rb") == :say("a b")
  expect parse("say {Char(u8(each(0, 8, 27, 127, 155)))}[2J") fails :unprintable
}

test "every move counts its slots from 1" {
  (text, move) = each(
    ("put", Move.put(none)),
    ("put 2", Move.put(1)),
    ("pack 7", Move.pack(7, none)),
    ("p 7 2", Move.pack(7, 1)),
    ("lift 2", Move.lift(1)),
    ("swap 1 3", Move.swap_slots(0, 2)),
    ("eat", Move.eat(none)),
    ("eat 2", Move.eat(1)),
  )
  expect parse(text) == :move(move)
}

test "a round has 1 to 200 steps, and 40 by default" {
  expect parse("shift") == :shift(40)
  expect parse("shift 1") == :shift(1) and parse("SHIFT 200") == :shift(200)
  expect parse("shift {each("0", "201", "-1", "x", "99999999999999999999")}") fails :bad_number
}

test "fill has a short form, and takes nothing after it" {
  word = each("fill", "f", "FILL")
  expect parse(word) == :fill
  expect parse("{word} 38") fails :unknown_command
}

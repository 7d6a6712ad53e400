import ./samples { line_with, wanting }

test "the board shows lacks, suggestions, only hopes and where everything is" {
  var line = line_with(
    [wanting([:coat(:dark), :coat(:milk)]), wanting([:coat(:dark)]), wanting([:coat(:white)])],
    "white mint star, {"milk nut round, ".repeat(8)} dark mint heart",
  )
  _ = line.pick_up(0, 2)
  line.put(0, none)
  _ = line.pick_up(0, 3)
  _ = line.eat(0)
  _ = line.pick_up(0, 4)
  _ = line.eat(0)
  _ = line.pick_up(0, 5)

  expect whole(line, Board(line)) == """
    THE BOARD: 0 boxes shipped, 15 steps a minute
    1. ann: 2 pieces, 1+ dark, 1+ milk
       1 slot to fill; lacks 1 dark
       Suggested: pack #01, give up the milk nut round (enough to finish)
    2. bob: 1 piece, 1+ dark
       1 slot to fill; lacks 1 dark
       Suggested: wait (the rest is spoken for)
    3. cy: 1 piece, 1+ white
       1 slot to fill; lacks 1 white
       Suggested: pack #10 (enough to finish)
    ! #10 white mint star, just out of the kitchen, is cy's only hope.
    ! #01 dark mint heart, in ann's reach, is ann's and bob's only hope (suggested to station 1).
    Free stations: none
    10 made = 6 on the belt + 1 held + 1 boxed + 2 eaten + 0 on the floor
    """
}

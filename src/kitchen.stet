// All of the game's luck comes from the kitchen, so a seed repeats it.
import random
import ./chocolate { Chocolate, Coat, Filling, Shape }

// White is the scarce coat.
const coats: List<Coat> = [:dark, :dark, :milk, :milk, :white]

pub type Kitchen { rng: random.Rng }

pub fn Kitchen.new(seed: Int) -> Kitchen { Kitchen { rng: random.new(seed) } }

fn Kitchen.one_of<T: Copy>(edit self, choices: [T]) -> T { choices[@rng.below(choices.size)] }

pub fn Kitchen.make_chocolate(edit self) -> Chocolate {
  Chocolate { coat: @one_of(coats), filling: @one_of(Filling.all), shape: @one_of(Shape.all) }
}

// All of the game's luck comes from the kitchen, so a seed repeats it.
import random
import ./carton { Order, Want }
import ./chocolate { Aspect, Chocolate, Coat, Filling, Quality, Shape }

// White is the scarce coat.
const coats: List<Coat> = [:dark, :dark, :milk, :milk, :white]
const aspects_kept_apart: List<Aspect> = [:shape, :shape, :shape, :coat, :filling]

pub type Kitchen { rng: random.Rng }

pub fn Kitchen.new(seed: Int) -> Kitchen { Kitchen { rng: random.new(seed) } }

fn Kitchen.one_of<T: Copy>(edit self, choices: [T]) -> T { choices[@rng.below(choices.size)] }

pub fn Kitchen.make_chocolate(edit self) -> Chocolate {
  Chocolate { coat: @one_of(coats), filling: @one_of(Filling.all), shape: @one_of(Shape.all) }
}

// Every order can be filled: its wants are in different aspects, neither is banned, and neither
// asks for more matching pieces than the row can keep apart.
pub fn Kitchen.make_order(edit self) -> Order {
  size = @one_of([3, 4, 4, 5, 5, 6])
  apart = @one_of(aspects_kept_apart)
  model = @make_chocolate()

  // At most one piece has to suit both wants. Such pieces are rare, and waiting for more is dull.
  first_count = @rng.between(2, size - 1)
  counts = [first_count, @rng.between(2, size + 1 - first_count)]
  var wants = List<Want>()
  for index, aspect in @rng.sample(Aspect.all, 2) {
    count = if aspect == apart { min(counts[index], size.ceil_div(2)) } else { counts[index] }
    wants.push(Want { count, quality: model.quality(aspect) })
  }

  disliked: Quality = if @rng.chance(0.5) {
    :filling(:nut)
  } else {
    @make_chocolate().quality(@one_of(Aspect.all))
  }

  is_wanted = wants.any(want => want.quality == disliked)
  Order { size, wants, banned: if is_wanted { none } else { disliked }, apart }
}

// Chocolates. Two with the same coat, filling and shape can't be told apart.

pub type Coat = dark | milk | white
pub type Filling = nut | toffee | cherry | mint
pub type Shape = round | square | heart | star

pub data Chocolate { coat: Coat, filling: Filling, shape: Shape }

pub fn Chocolate.name(self) -> Text { "{@coat.name} {@filling.name} {@shape.name}" }

// A way in which chocolates differ.
pub type Aspect = coat | filling | shape

// What a chocolate is like in one aspect, such as dark.
pub type Quality = coat(Coat) | filling(Filling) | shape(Shape)

pub fn Chocolate.has(self, quality: Quality) -> Bool {
  match quality {
    :coat(coat) => @coat == coat
    :filling(filling) => @filling == filling
    :shape(shape) => @shape == shape
  }
}

pub fn Chocolate.quality(self, aspect: Aspect) -> Quality {
  match aspect {
    :coat => :coat(@coat)
    :filling => :filling(@filling)
    :shape => :shape(@shape)
  }
}

pub fn Quality.word(self) -> Text {
  match self {
    :coat(coat) => coat.name
    :filling(filling) => filling.name
    :shape(shape) => shape.name
  }
}

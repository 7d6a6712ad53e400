// Chocolates. Two with the same coat, filling and shape can't be told apart.

pub type Coat = dark | milk | white
pub type Filling = nut | toffee | cherry | mint
pub type Shape = round | square | heart | star

pub data Chocolate { coat: Coat, filling: Filling, shape: Shape }

pub fn Chocolate.name(self) -> Text { "{@coat.name} {@filling.name} {@shape.name}" }

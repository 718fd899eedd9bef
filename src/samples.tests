// Turns and trees that several modules' tests use.
import ./story { Answer, Ending, Reply, Turn }
import ./tree { Point, Tree }

pub fn turn(answer: Answer?, text: [u8], ending: Ending = :asks) -> Turn {
  Turn { answer, reply: Reply { text: copy text, ending } }
}

// Point 0 leads to 1 (tea) and 4 (coffee), and point 1 to 2 (milk) and 3 (lemon).
pub fn cafe() -> Tree {
  var tree = Tree.new()
  tree.add(Point { parent: none, turn: turn(none, "Tea or coffee?\n> ") })
  tree.add(Point { parent: 0, turn: turn("tea", "tea\nMilk or lemon?\n> ") })
  tree.add(Point { parent: 1, turn: turn("milk", "milk\nHere you are.\n", :exited(0)) })
  tree.add(Point { parent: 1, turn: turn("lemon", "lemon\nAnything else?\n> ") })
  tree.add(Point { parent: 0, turn: turn("coffee", "coffee\nSugar?\n> ") })
  tree
}

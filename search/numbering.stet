// Turns the caller's items into numbers for the searches, and their answers back into items.

pub type Numbering<Item: Key + Copy + Owned> {
  pub readonly items: List<Item>,  // An item's number is its position here.
  pub readonly rankings: List<List<Size>>,
}

// Numbers the items in the order that they first appear.
pub fn Numbering.new(rankings: [List<Item>]) -> Numbering<Item> {
  var numbers = Map<Item, Size>()
  numbered = rankings.map(ranking => ranking.map(item => numbers.get_or_insert(item, numbers.size)))
  Numbering { items: numbers.keys(), rankings: numbered }
}

pub fn Numbering.to_items(self, assignment: [Size?]) -> List<Item?> {
  assignment.map(given => given.map(number => @items[number]))
}

// A list of numbers that keeps track of its lowest. It's a binary tree laid out as a heap is, but
// no item ever moves, so two lists that have the same items are identical.

part proofs/min_list

// An item that stands for no number, since it's above all others.
pub const absent = Int.max_value()

// `lowest` covers this node and those below it. The children of node i are 2i + 1 and 2i + 2.
data Node { item: Int, lowest: Int }

pub type MinList { nodes: List<Node> }
  claim every at in 0..@nodes.size { is_current(@nodes, at) }

pub fn MinList.new() -> MinList {
  claim result.items().is_empty()

  MinList { nodes: [] }
}

pub fn MinList.size(self) -> Size {
  claim result == @items().size

  @nodes.size
}

// It's `absent` if the list is empty.
pub fn MinList.lowest(self) -> Int {
  claim every item in @items() { result <= item }
  claim result == absent or @items().has(result)

  proof root_is_lowest(self)
  lowest_from(@nodes, 0)
}

pub fn MinList.push(edit self, item: Int) {
  claim @items() == old @items() + [item]

  @nodes.push(Node { item: absent, lowest: absent })
  @set(@nodes.size - 1, item)
}

pub fn MinList.set(edit self, index: Size, item: Int) {
  proved require index < @items().size

  claim @items() == (old @items()).with_item_at(index, item)

  @nodes[index].item = item
  var at = index
  loop {
    invariant every other in 0..@nodes.size { other == at or is_current(@nodes, other) }
    decreases at

    below = min(lowest_from(@nodes, 2 * at + 1), lowest_from(@nodes, 2 * at + 2))
    lowest = min(@nodes[at].item, below)
    if lowest == @nodes[at].lowest { return }
    @nodes[at].lowest = lowest
    if at == 0 { return }
    at = (at - 1) / 2
  }
}

fn lowest_from(nodes: [Node], at: Size) -> Int {
  if at < nodes.size { nodes[at].lowest } else { absent }
}

pub spec fn MinList.items(self) -> [Int] { @nodes.map(node => node.item) }

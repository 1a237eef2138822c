// A list of numbers that keeps track of its lowest. It's a binary tree laid out as a heap is, but
// no item ever moves, so two lists that have the same items are identical.

// An item that stands for no number, since it's above all others.
pub const blank = Int.max_value()

// `lowest` covers this node and those below it. The children of node i are 2i + 1 and 2i + 2.
data Node { item: Int, lowest: Int }

pub type MinList { nodes: List<Node> }

pub fn MinList.new() -> MinList { MinList { nodes: [] } }

pub fn MinList.size(self) -> Size { @nodes.size }

// It's `blank` if the list is empty.
pub fn MinList.lowest(self) -> Int { lowest_from(@nodes, 0) }

pub fn MinList.push(edit self, item: Int) {
  @nodes.push(Node { item: blank, lowest: blank })
  @set(@nodes.size - 1, item)
}

pub fn MinList.set(edit self, index: Size, item: Int) {
  @nodes[index].item = item
  var at = index
  loop {
    below = min(lowest_from(@nodes, 2 * at + 1), lowest_from(@nodes, 2 * at + 2))
    lowest = min(@nodes[at].item, below)
    if lowest == @nodes[at].lowest { return }
    @nodes[at].lowest = lowest
    if at == 0 { return }
    at = (at - 1) / 2
  }
}

fn lowest_from(nodes: [Node], at: Size) -> Int {
  if at < nodes.size { nodes[at].lowest } else { blank }
}

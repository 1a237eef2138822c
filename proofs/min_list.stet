part of min_list

spec fn lowest_at(nodes: [Node], at: Int) -> Int {
  if 0 <= at < nodes.size { nodes[at].lowest } else { absent }
}

// A node's `lowest` agrees with its item and its children.
spec fn is_current(nodes: [Node], at: Int) -> Bool {
  0 <= at < nodes.size
    and nodes[at].lowest
      == min(nodes[at].item, min(lowest_at(nodes, 2 * at + 1), lowest_at(nodes, 2 * at + 2)))
}

proof fn root_is_lowest(list: MinList) {
  claim every item in list.items() { lowest_at(list.nodes, 0) <= item }
  claim lowest_at(list.nodes, 0) == absent or list.items().has(lowest_at(list.nodes, 0))

  prove every at in 0..list.nodes.size { lowest_at(list.nodes, 0) <= list.nodes[at].item } by {
    root_is_no_higher(list, at)
  }

  lowest_is_an_item(list, 0)
}

proof fn root_is_no_higher(list: MinList, at: Int) {
  require 0 <= at < list.nodes.size
  decreases at

  claim lowest_at(list.nodes, 0) <= list.nodes[at].lowest <= list.nodes[at].item

  if at > 0 { root_is_no_higher(list, (at - 1) / 2) }
}

proof fn lowest_is_an_item(list: MinList, at: Int) {
  require at >= 0
  decreases list.nodes.size - at

  claim lowest_at(list.nodes, at) == absent or list.items().has(lowest_at(list.nodes, at))

  if at >= list.nodes.size { return }
  lowest_is_an_item(list, 2 * at + 1)
  lowest_is_an_item(list, 2 * at + 2)
}

pub proof fn items_decide(one: MinList, other: MinList) {
  require one.items() == other.items()

  claim one == other

  prove every at in 0..one.nodes.size { one.nodes[at] == other.nodes[at] } by {
    items_decide_lowest(one, other, at)
  }
}

proof fn items_decide_lowest(one: MinList, other: MinList, at: Int) {
  require one.items() == other.items(), at >= 0
  decreases one.nodes.size - at

  claim lowest_at(one.nodes, at) == lowest_at(other.nodes, at)

  if at >= one.nodes.size { return }
  items_decide_lowest(one, other, 2 * at + 1)
  items_decide_lowest(one, other, 2 * at + 2)
}

type Edit = push(Int) | set(pick: u8, item: Int)

test "a list knows its lowest item, and is the same as one that was built afresh" (
  edits: List<Edit>,
) {
  var list = MinList(), items = List<Int>()
  for change in edits {
    match change {
      :push(item) => {
        list.push(item)
        items.push(item)
      }
      :set(pick, item) => if not items.is_empty() {
        list.set(Int(pick) % items.size, item)
        items[Int(pick) % items.size] = item
      }
    }

    expect list.size() == items.size and list.lowest() == (items.min() else absent)
  }

  var fresh = MinList()
  for item in items { fresh.push(item) }
  expect list == fresh
}

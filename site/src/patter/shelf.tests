test "a new script isn't mixed up with one that was put back on a fresh shelf" {
  var shelf = Shelf()
  restored = Script { id: 3, title: "Enid", patter: "Circle left" }
  shelf.save(restored)
  id = shelf.add("", "")
  shelf.remove(id)
  expect shelf.scripts.has(restored)
}

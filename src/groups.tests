test "a chain of merges can't bring a declared pair together" {
  var groups = Groups.new()
  groups.declare_different("a", "d", "ann")
  groups.join("a", "b")
  groups.join("c", "d")
  expect groups.join("b", "c") fails :different(Declaration { a: "d", b: "a", reviewer: "ann" })
  expect groups.join("c", "b") fails :different(_)
  expect groups.members("b").sorted() == ["a", "b"]
}

test "sources that are together can't be declared different until they're separated" {
  var groups = Groups.new()
  for (a, b) in [("a", "b"), ("b", "c"), ("x", "y")] { groups.join(a, b) }
  expect groups.declare_different("a", "c", "ann") fails :together("a", "c")
  expect groups.declare_different("z", "z", "ann") fails :together("z", "z")

  groups.separate("c")
  for id in ["a", "b", "c"] { expect groups.members(id) == [id] }
  expect groups.members("x").sorted() == ["x", "y"]
  groups.declare_different("a", "c", "ann")
}

test "a declaration outlasts a separation, and binds only the sources that it names" {
  var groups = Groups.new()
  groups.join("a", "b")
  groups.declare_different("a", "c", "ann")
  expect groups.join("b", "c") fails :different(_)

  groups.separate("a")
  expect groups.join("a", "c") fails :different(_)
  groups.join("b", "c")
}

test "a record has at most 1,000 sources" {
  var groups = Groups.new()
  for i in 1..1_000 { groups.join("{i}", "0") }
  expect groups.members("0").size == 1_000
  groups.join("1", "2")
  expect groups.join("0", "one-more") fails :too_many_sources(1_000)
}

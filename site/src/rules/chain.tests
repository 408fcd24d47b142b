// 1 hands to 2, who hands to 3, who hands to 4.
fn line() -> Chain {
  var chain = Chain()
  for from in 1..=3 { chain.link(Link { from, to: from + 1 }) }
  chain
}

test "a loop of any length is refused" {
  var chain = line()
  link = Link { from: each(1..=4), to: 1 }
  expect chain.link(link) fails BadLink.forms_loop(_)
  expect chain.relink(link) fails BadLink.forms_loop(_)
  expect chain.links() == line().links()
}

test "a second supplier is refused, but a stop can be moved to another" {
  var chain = line()
  expect chain.link(Link { from: 1, to: 4 }) fails BadLink.second_supplier(_)
  expect chain.supplier(4) == 3
  chain.relink(Link { from: 1, to: 4 })
  expect chain.supplier(4) == 1 and not chain.passes_through(4, 3)
}

test "a link that's wrong in both ways is reported as a loop" {
  var chain = line()
  expect chain.link(Link { from: 4, to: 2 }) fails BadLink.forms_loop(_)
}

test "detaching a stop leaves the links that don't touch it" {
  var chain = line()
  chain.detach(2)
  expect chain.links() == [Link { from: 3, to: 4 }]
}

test "chains are equal when their links are, whatever their history" {
  var chain = line()
  chain.cut(2)
  expect chain != line()
  chain.link(Link { from: 1, to: 2 })
  expect chain == line()
}

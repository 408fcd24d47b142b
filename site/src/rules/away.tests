import ./fixtures { ferry, hill, porch, small_plan, van }

test "each issue of the span gets an absence, and no other does" {
  plan = sent_away(small_plan(), Span { first: 49, last: 60 }, van, ferry)
  for issue in 48..=61 { expect plan.is_away(van, issue) == (49 <= issue <= 60) }
  expect plan.one_offs.size == 12 and plan.chain == small_plan().chain
}

test "the refusal names the first issue in which either is away" {
  var plan = sent_away(small_plan(), Span { first: 52, last: 53 }, van, none)
  plan = sent_away(plan, Span { first: 51, last: 51 }, ferry, van)
  span = Span { first: 49, last: 55 }
  expect sent_away(plan, span, van, ferry) fails Refusal.away(3, 51)
  expect sent_away(plan, span, ferry, van) fails Refusal.away(3, 51)
  expect sent_away(plan, span, van, none) fails Refusal.away(1, 52)
  expect sent_away(plan, span, porch, porch) fails Refusal.covers_itself(_)
  expect sent_away(plan, span, porch, hill) fails Refusal.round_supplies(_)
}

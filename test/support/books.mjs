// Saved data for the page to open on.

// Each stop's id is its position, and the first is the printer. `from` is a stop's supplier, and
// `readers` is how many it has, who are all on their last issue. With `allNeedCalls`, nobody has
// been told of any link.
export function bookOf(stops, { allNeedCalls = false } = {}) {
  const plan = {
    stops: stops.map(({ kind, name, person = "" }, id) => [id, { kind, name, person, phone: "" }]),
    links: stops.flatMap(({ from }, to) => from === undefined ? [] : [{ from, to }]),
    subscriptions: stops.flatMap(({ readers = 0 }, round) =>
      Array(readers).fill({ reader: "Ada", round, first: 40, last: 49 })),
  }
  const agreed = allNeedCalls ? { ...plan, links: [], subscriptions: [] } : plan
  return { plan, log: { agreed, briefings: [] }, next_id: stops.length }
}

// It has 50 stops and 2,000 readers, with the longest names that the forms take. A reader on each
// round lapses every month, so every stop needs a call for every issue. Each of the 36 issues from
// No. 50 has five one-offs.
export function largestBook() {
  const book = bookOf(Array.from({ length: 50 }, (_, id) => ({
    kind: id === 0 ? "printer" : id < 10 ? "volunteer" : "round",
    name: `Stop ${id} `.padEnd(24, "x"),
    person: `Person ${id} `.padEnd(24, "x"),
    from: id === 0 ? undefined : id < 10 ? Math.floor((id - 1) / 3) : 1 + id % 9,
  })))
  for (const [, stop] of book.plan.stops) stop.phone = "7".repeat(24)
  book.plan.subscriptions = Array.from({ length: 2000 }, (_, i) =>
    ({ reader: `Reader ${i} `.padEnd(60, "x"), round: 10 + i % 40, first: 40, last: 49 + Math.floor(i / 40) }))
  book.plan.one_offs = Array.from({ length: 36 * 5 }, (_, i) => ({
    number: i + 1,
    issue: 50 + Math.floor(i / 5),
    ...i % 5 < 2
      ? { change: "absence", stop: 1 + i % 9, helper: 1 + (i + 4) % 9 }
      : { change: "link", stop: 10 + i % 40, helper: 0 },
  }))
  return book
}

// Saved data for the page to open on.

// Each stop's id is its position, and the first is the printer. `from` is a stop's supplier, and
// `readers` is how many it has, who are all on their last issue. With `allNeedCalls`, nobody has
// been told of any link.
export function bookOf(stops, { allNeedCalls = false } = {}) {
  const plan = {
    stops: stops.map(({ kind, name, person = "" }, id) => [id, { kind, name, person, phone: "" }]),
    links: stops.flatMap(({ from }, to) => from === undefined ? [] : [{ from, to }]),
    subscriptions: stops.flatMap(({ readers = 0 }, round) =>
      Array(readers).fill({ reader: "Ada", round, first: 40, last: 49 })),
  }
  const agreed = allNeedCalls ? { ...plan, links: [], subscriptions: [] } : plan
  return { plan, log: { agreed, briefings: [] }, next_id: stops.length }
}

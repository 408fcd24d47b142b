// The buttons that lead to each screen. On the sample island, the van (1) hands to a porch (2),
// which hands to a round (3). Stop 6 is the ferry, and 9 is its smallest round.
export const screens = {
  "the map": [],
  "a first tap": ["#label-3"],
  "a changed handover": ["#label-3", "#stop-6"],
  "a refusal": ["#stop-6", "Hand to someone", "#stop-3"],
  "stranded copies": ["#stop-1", "Remove from the map"],
  "a first tap on stranded copies": ["#label-2", "Nobody", "#label-2"],
  "a stranded stop's details": ["#label-1", "Nobody", "#stop-2"],
  "a spare carrier": ["Add", "Add to the map", "Cancel", "#stop-13"],
  "a question about an absence": ["#stop-1", "Away"],
  "an absence and a one-off link": ["#stop-1", "Away", "#stop-10", "#label-3", "#stop-6"],
  "an away carrier's details": ["#stop-1", "Away", "Nobody", "#stop-1"],
  "a broken one-off": ["#stop-1", "Away", "#stop-10", "#stop-10", "Remove from the map"],
  "a repeat": ["Previous issue", "#stop-1", "Away", "Nobody", "Next issue", "Same as No. 48"],
  "a refused repeat": ["Previous issue", "#stop-1", "Away", "#stop-10", "Next issue", "#stop-10", "Away", "#stop-6",
    "Same as No. 48"],
  "no calls": ["#stop-1", "0 calls"],
  "the calls": ["#label-3", "#stop-1", "#stop-1", "3 calls", "Told High Crofts"],
  "the form for a stop": ["Add"],
  "the subscribers": ["#stop-9", "See the subscribers"],
  "the form for a subscriber": ["#stop-9", "See the subscribers", "New subscriber"],
  "a subscriber's details": ["#stop-9", "See the subscribers", "Edit Isla MacAskill"],
  "the settings": ["Settings"],
  "starting over": ["Settings", "Start over…"],
}

// The totals, the map and the calls, as text.
export const sightOf = tab => tab.run(() =>
  [...document.querySelectorAll(".tally, .spot, .call")].map(it => it.textContent).join("\n"))

// The name of each button that ticks off a call.
export const callsIn = tab => tab.run(() =>
  [...document.querySelectorAll(".call button")].map(it => it.ariaLabel))

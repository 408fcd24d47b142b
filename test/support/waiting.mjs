import { setTimeout as sleep } from "node:timers/promises"

// Calls `find` until it finds something, and returns that. It fails once the time is up.
export async function until(find, { seconds = 60 } = {}) {
  const deadline = performance.now() + seconds * 1000
  while (performance.now() < deadline) {
    const found = await find()
    if (found) return found
    await sleep(20)
  }
  throw new Error(`After ${seconds} seconds, it's still waiting for ${find}`)
}

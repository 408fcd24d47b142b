// Finds what has been crowded out of its place. The window has to be too tall to need scrolling.

// Returns a sentence for each word or control that's outside the window or a box around it, or has
// something lying over it. The map may scroll sideways, so only its counts have to be in view.
export const crowdedIn = tab => tab.run(() => {
  const topmost = [...document.querySelectorAll("body, dialog[open], [role=menu]")]
    .findLast(it => it.checkVisibility())
  const faults = [...topmost.querySelectorAll("*")]
    .filter(it => it.checkVisibility({ visibilityProperty: true }) && !it.closest("option"))
    .filter(it => !it.closest(".diagram") || it.closest(".label"))
    .filter(it => ancestorsOf(it).every(outer => !isOnlyReadAloud(outer)))
    .flatMap(element => piecesOf(element).map(([name, box]) => faultOf(element, name, box)))
  return [...new Set(faults.filter(Boolean))]

  function ancestorsOf(element) {
    return element === topmost ? [element] : [element, ...ancestorsOf(element.parentElement)]
  }

  function isOnlyReadAloud(element) {
    return getComputedStyle(element).overflow !== "visible" && element.getBoundingClientRect().width <= 1
  }

  function piecesOf(element) {
    const words = [...element.childNodes].filter(it => it instanceof Text).flatMap(node =>
      [...node.data.matchAll(/\S+/g)].flatMap(({ 0: word, index }) => {
        const range = new Range()
        range.setStart(node, index)
        range.setEnd(node, index + word.length)
        return [...range.getClientRects()].map(box => [word, middleThird(box)])
      }))
    const name = element.ariaLabel ?? element.textContent
    return element.matches("button, input, select") ? [...words, [name, element.getBoundingClientRect()]] : words
  }

  // A line of type is taller than its letters, and close lines share the rest.
  function middleThird(box) {
    return new DOMRect(box.left, box.top + box.height / 3, box.width, box.height / 3)
  }

  function isBoxed(element) {
    const style = getComputedStyle(element)
    return style.backgroundColor !== "rgba(0, 0, 0, 0)" || style.overflow !== "visible"
  }

  function faultOf(element, name, box) {
    const bounds = ancestorsOf(element).filter(isBoxed).map(it => it.getBoundingClientRect())
    const isInside = [...bounds, new DOMRect(0, 0, innerWidth, innerHeight)].every(outer =>
      box.left >= outer.left - 1 && box.right <= outer.right + 1
        && box.top >= outer.top - 1 && box.bottom <= outer.bottom + 1)
    if (!isInside) return `"${name}" is out of its box`
    const isCovered = [box.left + 2, box.left + box.width / 2, box.right - 2]
      .map(x => document.elementFromPoint(x, box.top + box.height / 2))
      .some(top => !element.contains(top) && !top.contains(element))
    return isCovered && `"${name}" is covered`
  }
})

// Measures each piece of text on the screen against the pixels that are drawn behind it. So a line
// that runs through a word counts as poor contrast, just as a pale color does.

// This is WCAG's stricter level, and is asked of large text too.
export const leastContrast = 7
const leastSize = 13

// Returns a sentence for each piece that would be hard to read in the sun.
export function faultsIn(pieces) {
  return pieces.flatMap(({ text, contrast, size }) => [
    contrast < leastContrast && `"${text}" has a contrast of ${contrast.toFixed(1)}`,
    size < leastSize && `"${text}" is ${size.toFixed(1)} pixels high`,
  ]).filter(Boolean)
}

// Measures the text in whatever matches `selector`, or else in the topmost menu, dialog or page.
export async function measureText(tab, selector = null) {
  await tab.run(() => document.head.append(Object.assign(document.createElement("style"), {
    id: "no-text",
    textContent: `*, ::before, ::placeholder {
      -webkit-text-fill-color: transparent !important;
      text-decoration-color: transparent !important;
      caret-color: transparent !important;
    }`,
  })))
  await tab.settle()
  const ground = await tab.screenshot()
  await tab.run(() => document.getElementById("no-text").remove())
  const pieces = await tab.run(measureInPage, ground, selector)
  if (pieces.length === 0) throw new Error("There's no text to measure.")
  return pieces
}

// The contrast between the lightest and darkest pixels well inside each match. It takes no color
// from the styles, so it sees what a browser has recolored.
export async function drawnContrasts(tab, selector) {
  return tab.run(async (png, selector) => {
    const picture = await createImageBitmap(new Blob([Uint8Array.from(atob(png), it => it.charCodeAt(0))]))
    const pen = new OffscreenCanvas(picture.width, picture.height).getContext("2d")
    pen.filter = "grayscale(1)"
    pen.drawImage(picture, 0, 0)
    return [...document.querySelectorAll(selector)].map(element => {
      const { left, top, width, height } = element.getBoundingClientRect()
      const grays = pen.getImageData(left + 4, top + 4, width - 8, height - 8).data.filter((_, i) => i % 4 === 0)
      const [dark, light] = [Math.min(...grays), Math.max(...grays)].map(it => (it / 255) ** 2.2)
      return (light + 0.05) / (dark + 0.05)
    })
  }, await tab.screenshot(), selector)
}

async function measureInPage(png, selector) {
  const bytes = Uint8Array.from(atob(png), letter => letter.charCodeAt(0))
  const picture = await createImageBitmap(new Blob([bytes]))
  const canvas = (...size) => new OffscreenCanvas(...size).getContext("2d", { willReadFrequently: true })
  const ground = canvas(picture.width, picture.height), pen = canvas(1, 1)
  ground.drawImage(picture, 0, 0)

  const topmost = [...document.querySelectorAll("body, dialog[open], [role=menu]")]
    .findLast(it => it.checkVisibility())
  const roots = selector ? [...document.querySelectorAll(selector)] : [topmost]
  return roots.flatMap(root => [root, ...root.querySelectorAll("*")])
    .filter(it => it.checkVisibility({ visibilityProperty: true }) && !isOnlyReadAloud(it))
    .flatMap(piecesOf)

  function isOnlyReadAloud(element) {
    return clipsOf(element).some(box => box.width <= 1 || box.height <= 1)
  }

  function piecesOf(element) {
    if (element.matches("input, select")) {
      const [text, part] = element.value ? [element.value] : [element.placeholder, "::placeholder"]
      return text ? [measure(element, text, [middleOf(element)], part)] : []
    }

    const caption = getComputedStyle(element, "::before").content.match(/^"(\w[^"]*)"/)?.[1]
    return [...element.childNodes]
      .filter(node => node instanceof Text && node.data.trim())
      .map(node => measure(element, node.data.trim(), lettersOf(node)))
      .concat(caption ? measure(element, caption, [middleOf(element)], "::before") : [])
  }

  function measure(element, text, boxes, part) {
    const style = getComputedStyle(element, part), clips = clipsOf(element)
    const shown = boxes.filter(box => clips.every(clip => holds(clip, box)))
    const styles = ancestorsOf(element).map(it => getComputedStyle(it)).concat(part ? style : [])
    const opacity = styles.reduce((product, it) => product * it.opacity, 1)
    return {
      text,
      size: parseFloat(style.fontSize),
      weight: Number(style.fontWeight),
      contrast: Math.min(...shown.map(box => worstContrast(style.color, opacity, box))),
      isCutOff: shown.length < boxes.length,
      spills: shown.some(box => !isInItsShape(element, box)),
    }
  }

  // The box around the ink of each letter.
  function lettersOf(node) {
    const style = getComputedStyle(node.parentElement), range = new Range()
    pen.font = `${style.fontStyle} ${style.fontWeight} ${style.fontSize} ${style.fontFamily}`
    return [...node.data.matchAll(/\S/gu)].map(({ 0: letter, index }) => {
      range.setStart(node, index)
      range.setEnd(node, index + letter.length)
      const cell = range.getBoundingClientRect(), ink = pen.measureText(letter)
      const top = cell.top + ink.fontBoundingBoxAscent - ink.actualBoundingBoxAscent
      const height = ink.actualBoundingBoxAscent + ink.actualBoundingBoxDescent
      return new DOMRect(cell.left, top, cell.width, height)
    })
  }

  // The browser doesn't say where a field's or a caption's letters are, but their ground is plain.
  function middleOf(element) {
    const box = element.getBoundingClientRect()
    return new DOMRect(box.left + box.width / 2, box.top + box.height / 2, 1, 1)
  }

  function isInItsShape(element, box) {
    const label = element.closest(".label")
    if (label) return holds(label.getBoundingClientRect(), box)
    const outline = element.closest(".shape, .flag")?.querySelector(".outline path")
    const middle = new DOMPoint(box.left + box.width / 2, box.top + box.height / 2)
    return !outline || outline.isPointInFill(middle.matrixTransform(outline.getScreenCTM().inverse()))
  }

  // A dialog or a menu is drawn above the page, so nothing around it clips it.
  function ancestorsOf(element) {
    if (element.matches("body, :modal, :popover-open")) return [element]
    return [element, ...ancestorsOf(element.parentElement)]
  }

  function clipsOf(element) {
    return ancestorsOf(element)
      .filter(it => getComputedStyle(it).overflow !== "visible")
      .map(it => it.getBoundingClientRect())
      .concat(new DOMRect(0, 0, picture.width, picture.height))
  }

  function holds(outer, box) {
    const slack = 0.5
    return box.left >= outer.left - slack && box.right <= outer.right + slack
      && box.top >= outer.top - slack && box.bottom <= outer.bottom + slack
  }

  function worstContrast(color, opacity, box) {
    pen.clearRect(0, 0, 1, 1)
    pen.fillStyle = color
    pen.fillRect(0, 0, 1, 1)
    const ink = pen.getImageData(0, 0, 1, 1).data, alpha = opacity * ink[3] / 255
    const [left, top] = [Math.ceil(box.left), Math.ceil(box.top)]
    const size = [box.right - left, box.bottom - top].map(it => Math.max(Math.floor(it), 1))
    const { data } = ground.getImageData(left, top, ...size)
    let worst = Infinity
    for (let at = 0; at < data.length; at += 4) {
      const behind = [...data.subarray(at, at + 3)]
      const drawn = behind.map((value, i) => ink[i] * alpha + value * (1 - alpha))
      const ratio = (luminance(drawn) + 0.05) / (luminance(behind) + 0.05)
      worst = Math.min(worst, Math.max(ratio, 1 / ratio))
    }
    return worst
  }

  function luminance(color) {
    const [red, green, blue] = color.map(value => value / 255)
      .map(value => value <= 0.04045 ? value / 12.92 : ((value + 0.055) / 1.055) ** 2.4)
    return 0.2126 * red + 0.7152 * green + 0.0722 * blue
  }
}

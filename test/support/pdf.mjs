// Reads the letters on each sheet of a PDF. It knows only as much of the format as Chromium uses.
import { inflateSync } from "node:zlib"

// Returns a list of { letter, color, x, y, size } for each sheet, in points from its bottom left.
export function sheetsOf(pdf) {
  const objects = new Map([...pdf.toString("latin1").matchAll(/(\d+) 0 obj\n(.*?)\nendobj/gs)]
    .map(([, id, body]) => [id, body]))
  const streamOf = (owner, key) => {
    const body = objects.get(owner.match(`/${key} (\\d+) 0 R`)[1])
    return inflateSync(Buffer.from(body.match(/stream\n(.*)\nendstream/s)[1], "latin1")).toString()
  }

  return [...objects.values()].filter(body => body.startsWith("<</Type /Page\n")).map(page => {
    const fonts = new Map([...page.matchAll(/(\/F\d+) (\d+) 0 R/g)]
      .map(([, name, id]) => [name, alphabetOf(streamOf(objects.get(id), "ToUnicode"))]))
    return lettersIn(streamOf(page, "Contents"), fonts)
  })
}

// Each line gives the letter for one glyph's number, or the first letter for a range of them.
function alphabetOf(table) {
  const alphabet = new Map()
  for (const [, from, to = from, code] of table.matchAll(/^<(\w+)> (?:<(\w+)> )?<(\w{4})>$/gm)) {
    const [first, last, letter] = [from, to, code].map(digits => parseInt(digits, 16))
    for (let glyph = first; glyph <= last; glyph++) {
      alphabet.set(glyph, String.fromCharCode(letter + glyph - first))
    }
  }
  return alphabet
}

// Follows the operators that place text, given that none of it is rotated.
function lettersIn(contents, fonts) {
  const letters = [], frames = []
  let frame = { x: 0, y: 0, across: 1, up: 1 }, font, size, color, x, y
  const operations = /((?:[-\d.]+ |\/F\d+ |<\w+> )*)(?<=\s)(q|Q|cm|rg|Tf|Tm|Td|Tj)(?=\s)/g
  for (const [, operands, operator] of contents.matchAll(operations)) {
    const words = operands.trim().split(" "), numbers = words.map(Number)
    const place = (x, y) => ({ x: frame.x + x * frame.across, y: frame.y + y * frame.up })
    if (operator === "q") frames.push(frame)
    if (operator === "Q") frame = frames.pop()
    if (operator === "cm") {
      const [across, , , up, ...origin] = numbers
      frame = { ...place(...origin), across: frame.across * across, up: frame.up * up }
    }
    if (operator === "rg") color = `rgb(${numbers.map(it => Math.round(it * 255)).join(", ")})`
    if (operator === "Tf") [font, size] = [fonts.get(words[0]), numbers[1]]
    if (operator === "Tm") [x, y] = numbers.slice(4)
    if (operator === "Td") [x, y] = [x + numbers[0], y - numbers[1]]
    if (operator !== "Tj") continue
    for (const glyph of words[0].match(/\w{4}/g)) {
      const letter = font.get(parseInt(glyph, 16))
      letters.push({ letter, color, ...place(x, y), size: size * frame.across })
    }
  }
  return letters
}

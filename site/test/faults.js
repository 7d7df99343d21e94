// Lists whatever a player couldn't see or press on the page as it stands, by scrolling only up and
// down. With `mustFit`, they mayn't scroll at all.
function faults(mustFit) {
  const found = []
  const page = document.documentElement
  const dialog = $$("dialog[open]")[0]
  const nameOf = element => (element.ariaLabel ?? element.textContent).slice(0, 30)
  const isOver = (a, b) => a.left < b.right - 1 && b.left < a.right - 1 && a.top < b.bottom - 1 && b.top < a.bottom - 1
  const isIn = (a, b) => a.left > b.left - 1 && a.right < b.right + 1 && a.top > b.top - 1 && a.bottom < b.bottom + 1
  const boxOf = element => element.getBoundingClientRect()

  scrollTo(0, 0)
  dialog?.scrollTo(0, 0)
  if (page.scrollWidth > page.clientWidth) found.push("the page scrolls sideways")
  if (dialog && dialog.scrollWidth > dialog.clientWidth) found.push("the dialog scrolls sideways")
  if (mustFit && page.scrollHeight > innerHeight) found.push(`the page is ${page.scrollHeight} high`)

  const parts = dialog ? [dialog] : $$(".field > header, .invitation, .field > footer")
  const buttons = $$("button, a").filter(it => parts.some(part => part.contains(it)) && boxOf(it).width)
  const things = buttons.map(button => ({ name: nameOf(button), box: boxOf(button), button }))

  for (const part of parts) {
    const texts = document.createTreeWalker(part, NodeFilter.SHOW_TEXT), range = new Range()
    while (texts.nextNode()) {
      const text = texts.currentNode, holder = text.parentElement
      if (!text.data.trim() || holder.closest(".sr-only")) continue

      // A line's box is taller than its letters.
      const size = parseFloat(getComputedStyle(holder).fontSize)
      range.selectNode(text)
      for (const { x, y, width, height } of range.getClientRects()) {
        const box = new DOMRect(x, y + height / 2 - 0.4 * size, width, 0.8 * size)
        const frame = holder.closest("button, a, .chords, .key-tools, footer")
        if (frame && !isIn(box, boxOf(frame))) found.push(`“${text.data}” spills out of its place`)
        things.push({ name: `“${text.data}”`, box, text, button: holder.closest("button, a") })
      }
    }
  }

  // Kites may brush each other, but their wings have to be clear of everything else.
  for (const kite of dialog ? [] : $$(".kite")) {
    const box = boxOf(kite.querySelector(".sway > .paper"))
    if ($$(".chords, footer, .key-tools").some(it => isOver(box, boxOf(it)))) found.push(`a bar covers ${nameOf(kite)}`)
    things.push({ name: nameOf(kite), box, button: "kite" })
  }

  const reach = new DOMRect(0, 0, page.clientWidth, dialog ? Infinity : page.scrollHeight)
  for (const [i, a] of things.entries()) {
    if (!isIn(a.box, reach)) found.push(`${a.name} is cut off`)
    for (const b of things.slice(0, i)) {
      const areOne = (a.button && a.button == b.button) || (a.text && a.text == b.text)
      if (!areOne && isOver(a.box, b.box)) found.push(`${a.name} runs into ${b.name}`)
    }
  }

  for (const target of [...buttons, ...(dialog ? [] : $$(".kite .note"))]) {
    target.scrollIntoView({ block: "center", behavior: "instant" })
    const { x, y, width, height } = boxOf(target), control = target.closest("button, a, .kite")
    const isHit = control.contains(document.elementFromPoint(x + width / 2, y + height / 2))
    if (!isHit) found.push(`${nameOf(control)} can't be pressed`)
  }

  scrollTo(0, 0)
  return found
}

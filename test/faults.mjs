// Runs in the page. Says what's cut off, overlapped or out of its box, in the topmost dialog if
// there is one. The beach's own labels are left out, since they scale with the picture.
export function findFaults(windowWidth) {
  const slack = 1, faults = [], root = document.documentElement
  const scope = [...document.querySelectorAll("dialog")].at(-1) ?? document.body
  const isWithin = (inner, outer) => inner.left >= outer.left - slack && inner.right <= outer.right + slack
  const isShown = element => element.checkVisibility()
    && !element.closest(".beach, .sr-only") && getComputedStyle(element).clipPath === "none"

  // Every word, icon, field, button and pick is a piece.
  const pieces = [...scope.querySelectorAll("button, input:not([type=radio]), kbd, mark, svg")]
    .filter(isShown)
    .map(element => ({
      element,
      name: element.ariaLabel ?? (element.textContent || `an icon in .${element.parentNode.className}`),
      box: element.getBoundingClientRect(),
    }))
  const texts = document.createTreeWalker(scope, NodeFilter.SHOW_TEXT), range = new Range()
  while (texts.nextNode()) {
    const node = texts.currentNode, element = node.parentElement
    if (!isShown(element)) continue
    for (const { 0: name, index } of node.data.matchAll(/[^\s-]+/g)) {
      range.setStart(node, index)
      range.setEnd(node, index + name.length)
      const lines = range.getClientRects()
      if (lines.length > 1) faults.push(`"${name}" is broken across lines`)

      // A line's box has room above and below its letters, which a neighbor may share.
      for (const { x, y, width, height } of lines) {
        pieces.push({ element, name, box: new DOMRect(x, y + height * .2, width, height * .6) })
      }
    }
  }

  for (const piece of pieces) {
    for (let around = piece.element; around !== document.body; around = around.parentElement) {
      const box = around.getBoundingClientRect(), { overflowX, overflowY } = getComputedStyle(around)
      if (around.matches(".data-table, :popover-open")) { piece.frame = around; break }
      const holdsIt = overflowX !== "visible" || around.matches("button, th, td, .offer, section")
      const cutsIt = overflowY === "hidden"
        && (piece.box.top < box.top - slack || piece.box.bottom > box.bottom + slack)
      if (cutsIt || (holdsIt && !isWithin(piece.box, box))) {
        faults.push(`"${piece.name}" sticks out of its ${around.className || around.localName}`)
      }
    }

    // A table may scroll in its own box, and a toast floats over the rest.
    const box = piece.frame?.getBoundingClientRect() ?? piece.box
    if (!isWithin(box, { left: 0, right: root.clientWidth })) faults.push(`"${piece.name}" is off the side`)
  }

  pieces.sort((a, b) => a.box.top - b.box.top)
  for (const [i, a] of pieces.entries()) {
    for (let j = i + 1; pieces[j]?.box.top < a.box.bottom - slack; j++) {
      const b = pieces[j]
      const holds = (outer, inner) => outer.element.closest("button, kbd, mark")?.contains(inner.element)
      const shared = Math.min(a.box.right, b.box.right) - Math.max(a.box.left, b.box.left)
      if (shared > slack && a.frame === b.frame && !holds(a, b) && !holds(b, a)) {
        faults.push(`"${a.name}" overlaps "${b.name}"`)
      }
    }
  }

  const beach = document.querySelector(".beach").getBoundingClientRect().width
  if (beach < 320) faults.push(`the beach is ${beach} px wide`)
  if (root.scrollWidth > Math.min(root.clientWidth, windowWidth)) faults.push("the page scrolls sideways")
  if (scope.matches("dialog") && scope.scrollWidth > scope.clientWidth) faults.push("the dialog scrolls sideways")
  return [...new Set(faults)]
}

// What chromium.py runs in the page.

function find(selector, text) {
  const matches = [...document.querySelectorAll(selector)]
  return matches.find(it => it.checkVisibility() && it.textContent.includes(text))
}

function isReady() { return document.readyState == "complete" }
function shows(selector, text) { return find(selector, text) != undefined }
function lacks(selector) { return find(selector, "") == undefined }

function addParagraph(text) {
  document.querySelector("main").appendChild(document.createElement("p")).append(text)
}

function press(selector, text) {
  const found = find(selector, text)
  found?.click()
  return found != undefined
}

function enter(selector, text) {
  const found = find(selector, "")
  found?.focus()
  found?.select()
  return found != undefined && document.execCommand("insertText", false, text)
}

// The element whose lines this text is laid out in.
function blockOf(node) {
  let block = node.parentElement
  while (/^(inline|contents)/.test(getComputedStyle(block).display)) block = block.parentElement
  return block
}

// Gives each line of text as its characters in the order that they're written, each with how far
// from the left it's drawn. Those that take no room are left out.
function linesIn(selector) {
  const lines = [], range = new Range()
  for (const element of document.querySelectorAll(selector)) {
    const walker = document.createTreeWalker(element, NodeFilter.SHOW_TEXT)
    for (let node; (node = walker.nextNode()); ) {
      const block = blockOf(node)
      for (const { 0: character, index } of node.data.matchAll(/./gsu)) {
        range.setStart(node, index)
        range.setEnd(node, index + character.length)
        const box = [...range.getClientRects()].find(it => it.width > 0.1)
        if (!box) continue
        const last = lines.at(-1), middle = (box.top + box.bottom) / 2
        if (last?.block != block || middle < last.top || middle > last.bottom) {
          lines.push({ block, top: box.top, bottom: box.bottom, characters: [] })
        }
        lines.at(-1).characters.push([character, (box.left + box.right) / 2])
      }
    }
  }
  return lines.map(it => it.characters)
}

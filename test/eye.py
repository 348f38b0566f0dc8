"""Says whether the page's words and marks can be seen, going by pictures of it."""

# This is WCAG's least contrast for a mark. A word is judged by its strongest pixel, so it does too.
LEAST_CONTRAST = 3

SET_STYLE = """async rules => {
  const sheet = new CSSStyleSheet()
  sheet.replaceSync(`*, ::before { transition: none !important; animation: none !important } ${rules}`)
  document.adoptedStyleSheets = [sheet]
  await new Promise(requestAnimationFrame)
}"""

# A dialog covers the page, so then only what's in it counts.
BOXES = """(selector, isText) => {
  const found = []
  for (const element of (document.querySelector("dialog[open]") ?? document).querySelectorAll(selector)) {
    if (!element.checkVisibility({visibilityProperty: true}) || element.closest(".sr-only, :disabled")) continue
    const texts = [...element.childNodes].filter(node => node.nodeType == Node.TEXT_NODE && node.data.trim())
    for (const node of isText ? texts : [element]) {
      const range = new Range()
      range.selectNode(node)
      const {x, y, width, height} = (isText ? range : element).getBoundingClientRect()
      if (width > 0) found.push({name: node.textContent || selector, x, y, width, height})
    }
  }
  return found
}"""

COMPARE = """async (pictures, boxes, area) => {
  const [shown, hidden] = await Promise.all(pictures.map(async text => {
    const image = await createImageBitmap(new Blob([Uint8Array.from(atob(text), c => c.charCodeAt(0))]))
    const canvas = new OffscreenCanvas(image.width, image.height).getContext("2d", {willReadFrequently: true})
    canvas.drawImage(image, 0, 0)
    return canvas
  }))
  const linear = Array.from({length: 256}, (_, v) => v < 11 ? v / 3295 : ((v + 14) / 269) ** 2.4)
  const light = (p, at) => 0.05 + 0.2126 * linear[p[at]] + 0.7152 * linear[p[at + 1]] + 0.0722 * linear[p[at + 2]]
  return boxes.map(({name, x, y, width, height}) => {
    const read = (canvas, margin) => {
      const p = canvas.getImageData(x - area.x - margin, y - area.y - margin, width + 2 * margin, height + 2 * margin).data
      return Float64Array.from({length: p.length / 4}, (_, i) => light(p, 4 * i))
    }
    const [over, under] = [read(shown, 1), read(hidden ?? shown, 1)]

    // A mark has to stand out from the ground around it too, or else rubbing out a line would count.
    const around = hidden ? read(hidden, 4) : under
    const ground = around.toSorted()[around.length >> 1]
    const ratio = (one, other) => Math.max(one / other, other / one)
    const contrast = over.reduce((most, it, i) =>
      Math.max(most, Math.min(ratio(it, ground), hidden ? ratio(it, under[i]) : Infinity)), 1)
    return {name, contrast}
  })
}"""


def look(tab, boxes, hiding=None):
    """Gives each box's greatest contrast. With `hiding`, only what those rules hide counts."""
    left, top = (max(int(min(box[side] for box in boxes)) - 5, 0) for side in "xy")
    area = {"x": left, "y": top, "scale": 1,
            "width": int(max(box["x"] + box["width"] for box in boxes)) + 6 - left,
            "height": int(max(box["y"] + box["height"] for box in boxes)) + 6 - top}
    pictures = []
    for rules in [hiding, ""] if hiding else [""]:
        tab.run(SET_STYLE, rules)
        pictures.insert(0, tab.call("Page.captureScreenshot", clip=area, optimizeForSpeed=True)["data"])
    return tab.run(COMPARE, pictures, boxes, area)


def lay_out(tab, width, media="", **features):
    """Makes the window as tall as the page, so that all of it is in each picture."""
    tab.call("Emulation.setEmulatedMedia", media=media,
             features=[{"name": name.replace("_", "-"), "value": value} for name, value in features.items()])
    tab.resize(width, 900)
    tab.run(SET_STYLE, "")

    # The camera's picture grows with the window.
    while (height := tab.run("() => document.documentElement.scrollHeight")) > tab.run("() => innerHeight"):
        tab.resize(width, height + 100)


def marks_seen(tab, selector):
    """How many of the selector's matches can be seen. It may end in ::before."""
    boxes = tab.run(BOXES, selector.removesuffix("::before"), False)
    found = look(tab, boxes, f"{selector} {{ opacity: 0 !important }}") if boxes else []
    return sum(mark["contrast"] >= LEAST_CONTRAST for mark in found)


def words_seen(tab):
    """Each piece of text that can be read, and each that can't."""
    found = look(tab, tab.run(BOXES, "body *", True))
    return ([word["name"] for word in found if word["contrast"] >= LEAST_CONTRAST],
            [word["name"] for word in found if word["contrast"] < LEAST_CONTRAST])


# A mark is a box with nothing in it, or one that's drawn before a key's words.
MARKS = """() => [...new Set([...document.querySelectorAll(".page :is(div, i, span):empty, .key li")].flatMap(mark => {
  const name = element => element.localName + [...element.classList].map(it => `.${CSS.escape(it)}`).join("")
  if (mark.localName != "li") return `${name(mark.parentElement)} > ${name(mark)}`
  return getComputedStyle(mark, "::before").content == "none" ? [] : `.key ${name(mark)}::before`
}))]"""


def screens(tab):
    """Goes through a run, and stops at each screen that has something new on it."""
    tab.start_run(7)
    yield "a new run"
    tab.judge("rr" + "a" * 32)
    tab.press("a")
    tab.click("[role=tab]:nth-of-type(2)")
    tab.wait_for(".history .link", "Night 3, flash 4")
    yield "a verdict and the logbook"
    tab.click(".history .link")
    tab.wait_for("dialog h2", "Night 3, flash 4")
    yield "an opened flash"
    tab.click("dialog header button")
    tab.click("#next")
    tab.click("[role=tab]:nth-of-type(3)")
    tab.wait_for(".camera h2", "Night 8, flash 5")
    yield "a waiting flash and the trial"
    tab.say_yes_to(".rest button", "Judge the 165 flashes left?")
    yield "the results"


def expect_nothing_lost(tab, screen, width, media, known):
    """Every word can be read in each medium, and every mark that a plain screen shows can be seen.

    `known` has the kinds of mark that have been checked on other screens.
    """
    lay_out(tab, width)
    marks = {mark: marks_seen(tab, mark) for mark in tab.run(MARKS) if mark not in known}
    known.update(mark for mark, count in marks.items() if count > 0)
    for medium in media:
        lay_out(tab, width, **medium)
        read, unread = words_seen(tab)
        lost = [mark for mark, count in marks.items() if count > 0 and marks_seen(tab, mark) < count]
        assert read and not unread and not lost, f"{screen}, in {medium}, loses {unread + lost}"
    lay_out(tab, width)

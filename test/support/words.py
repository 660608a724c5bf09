"""Watches where the built site letters each word, and draws each dial, on its canvases."""
import re

# Each canvas keeps a list of the words on it. A word takes up the box round its ink, or round the
# slip or the tag that it's on.
WATCH = """
const before = (name, note) => {
  const real = CanvasRenderingContext2D.prototype[name]
  CanvasRenderingContext2D.prototype[name] = function (...values) {
    note(this, ...values)
    return real.apply(this, values)
  }
}
const box = (pen, left, top, right, bottom) => {
  const [a, b] = [{ x: left, y: top }, { x: right, y: bottom }]
    .map(corner => pen.getTransform().transformPoint(corner))
  return [Math.min, Math.max].flatMap(end => [end(a.x, b.x), end(a.y, b.y)])
}
before('clearRect', pen => pen.canvas.words = [])
before('arc', (pen, x, y, radius) => pen.circle = [x - radius, y - radius, x + radius, y + radius])
before('save', pen => pen.tag = pen.circle && box(pen, ...pen.circle))
before('fillRect', (pen, x, y, width, height) => pen.slip = box(pen, x, y, x + width, y + height))
before('fillText', (pen, text, x, y) => {
  const size = pen.measureText(text)
  const ink = box(
    pen, x - size.actualBoundingBoxLeft, y - size.actualBoundingBoxAscent,
    x + size.actualBoundingBoxRight, y + size.actualBoundingBoxDescent,
  )
  const isTag = pen.canvas.id === 'figures' && /^[0-9]$/.test(text)
  pen.canvas.words.push({ text, font: pen.font, box: isTag ? pen.tag : pen.slip ?? ink })
  pen.slip = null
})
window.words = () => [...$('#plan').words, ...$('#figures').words]

// The length of the stride, as it's lettered by the footprint.
window.aim = () => parseInt(words().find(word => word.text.endsWith(' cm'))?.text) || null

// Only a dial has this fill. A caption is lettered just before its own dials are drawn.
before('clearRect', pen => pen.canvas.dials = [])
before('fill', pen => {
  if (pen.fillStyle !== 'rgba(255, 168, 64, 0.16)') return
  pen.canvas.dials.push(box(pen, ...pen.circle))
  ;(pen.canvas.words.at(-1).dials ??= []).push(pen.canvas.dials.at(-1))
})
"""

# These follow your foot about, or flash beside an ear for a second.
IN_PASSING = re.compile(r"\d+ cm|eep|squik|squeeak|SKWEEERK|!|✓")


def collide(word, other):
    a, b = word["box"], other["box"]
    return word is not other and a[0] < b[2] and b[0] < a[2] and a[1] < b[3] and b[1] < a[3]

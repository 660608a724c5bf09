// What any script can call inside the page. Times are in milliseconds, and lengths in centimeters.

window.$ = selector => document.querySelector(selector)
window.all = selector => [...document.querySelectorAll(selector)]

// The clock. Each frame counts as 100 ms, so a service goes by quickly, and at the same pace on any
// machine. The browser still decides what order a frame's callbacks run in.
const realFrame = requestAnimationFrame.bind(window)
let lastStamp, now = 0, stopsAt = Infinity
window.requestAnimationFrame = run => realFrame(stamp => {
  if (stamp !== lastStamp) now = Math.min(now + 100, stopsAt)
  lastStamp = stamp
  run(now)
})

// From then on, only `runFor` moves it.
window.stopTheClock = () => { stopsAt = now }

// Lets just this much time go by. Returns what `look` saw after each frame, which it's told the
// time of.
window.runFor = async (ms, look) => {
  const start = now, seen = []
  if (stopsAt < Infinity) stopsAt = start + ms
  while (now < start + ms) {
    await new Promise(requestAnimationFrame)
    if (look) seen.push(look(now - start))
  }
  return seen
}

// These wait for the screen to catch up, whether or not the clock is stopped.
window.waitFrames = async count => {
  while (count--) await new Promise(done => realFrame(() => setTimeout(done)))
}
window.until = async condition => {
  for (let left = 2000; !condition(); left--) {
    if (!left) throw Error(`this never came true: ${condition}`)
    await waitFrames(1)
  }
}

// The controls. These act at once, so several can share a frame, and they work wherever the focus
// is. To try the browser's own handling of a key, a click or a touch, use Page's methods.
window.press = label => $(`button[aria-label="${label}"]`).click()
window.openSheet = number => all('[role=tab]')[number - 1].click()
window.restartOn = number => { openSheet(number); press('Restart') }

const sendKey = (kind, key) => $('#stage').dispatchEvent(new KeyboardEvent(kind, { key, bubbles: true }))
window.keyDown = key => sendKey('keydown', key)
window.keyUp = key => sendKey('keyup', key)

window.setCloser = isOn => { if ($('.closer').ariaPressed !== `${!!isOn}`) keyDown('c') }

// A walk starts with an aim of 100 cm, and each arrow moves it by 10.
window.aimFromTheStart = stride => {
  const [ahead, back] = innerWidth > innerHeight ? ['ArrowRight', 'ArrowLeft'] : ['ArrowUp', 'ArrowDown']
  for (let left = Math.abs(stride - 100); left > 0; left -= 10) keyDown(stride > 100 ? ahead : back)
}
window.step = async ms => {
  keyDown(' ')
  await runFor(ms)
  keyUp(' ')
}

// A full stride lands at 0.7 s, and it's gone over at 2 s.
window.goOverAStep = async () => {
  press('Restart')
  aimFromTheStart(150)
  await step(700)
  await runFor(1300)
  keyDown('g')
  await until(() => $('.going-over'))
}

// What the page shows.
window.toGo = () => Math.round(parseFloat($('#to-go').textContent) * 100)
window.painting = (...canvases) => canvases.map(id => $(id).toDataURL()).join()
window.middleOf = element => {
  const { x, y, width, height } = element.getBoundingClientRect()
  return { x: x + width / 2, y: y + height / 2 }
}

// The red, green, blue and alpha of each pixel of `area`, when these images are laid one on another.
window.pixelsOf = (images, area = images[0]) => {
  const pen = new OffscreenCanvas(area.width, area.height).getContext('2d', { willReadFrequently: true })
  for (const image of images) pen.drawImage(image, -(area.x ?? 0), -(area.y ?? 0))
  return pen.getImageData(0, 0, area.width, area.height).data
}
window.pixelsOfScreenshot = async (png, area) => {
  const bytes = Uint8Array.from(atob(png), letter => letter.charCodeAt(0))
  return pixelsOf([await createImageBitmap(new Blob([bytes]))], area)
}

// Runs before the page does. It holds back the page's frames, so that time passes only in `pass`.
const frames = new Map()
let frameCount = 0
let now = 0
requestAnimationFrame = draw => (frames.set(++frameCount, draw), frameCount)
cancelAnimationFrame = id => frames.delete(id)

const settle = () => new Promise(resolve => setTimeout(resolve))

// Each frame is one tick long.
async function pass(ticks) {
  for (let i = 0; i < ticks; i++) {
    await settle()
    now += 100
    const due = Array.from(frames.values())
    frames.clear()
    for (const draw of due) draw(now)
  }

  await settle()
}

async function click(selector) {
  while (!document.querySelector(selector)) await settle()
  document.querySelector(selector).click()
}

function textsOf(selector) {
  return Array.from(document.querySelectorAll(selector), element => element.textContent)
}

function boxesOf(selector) {
  return Array.from(document.querySelectorAll(selector), element => {
    const { left, top, right, bottom } = element.getBoundingClientRect()
    return [left + scrollX, top + scrollY, right + scrollX, bottom + scrollY].map(Math.round)
  })
}

function finishTransitions() {
  for (const motion of document.getAnimations()) if (motion instanceof CSSTransition) motion.finish()
}

function decodePng(base64) {
  return createImageBitmap(new Blob([Uint8Array.from(atob(base64), c => c.charCodeAt(0))]))
}

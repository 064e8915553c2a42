// Runs ahead of the page, and records what the page's own Web Audio graph puts out. The audio is
// rendered a frame at a time, in step with the page's clock, so a busy machine hears the same.

const sampleRate = 44100

// The audio clock starts from 0 at the first click, so the page has to tell the two clocks apart.
const openedAt = 5000
let now = openedAt
performance.now = () => now

let frameCallbacks = []
window.requestAnimationFrame = callback => frameCallbacks.push(callback)

let audio = null

window.AudioContext = class extends OfflineAudioContext {
  constructor() {
    super(2, plan.seconds * sampleRate, sampleRate)
    audio = this
  }

  // As in the strictest browsers, there's no sound until the page asks for it.
  async resume() { this.startedAt ??= now }

  get state() { return this.startedAt === undefined ? "suspended" : "running" }

  async renderUntilNow() {
    const reached = this.suspend((now - this.startedAt) / 1000)
    this.carryOn()
    await reached
  }

  carryOn() {
    if (this.recording) super.resume()
    else this.recording = this.startRendering()
  }
}

const settle = () => new Promise(resolve => setTimeout(resolve))

// The page's frames go on through a stall, while the audio clock stands still.
async function wait(seconds, isStalled = false) {
  for (let frame = 0; frame < seconds * plan.frame_rate; frame++) {
    now += 1000 / plan.frame_rate
    if (isStalled) audio.startedAt += 1000 / plan.frame_rate
    else if (audio?.state === "running") await audio.renderUntilNow()
    for (const callback of frameCallbacks.splice(0)) callback(now)
    await settle()
  }
}

async function control(label) {
  for (let tries = 0; tries < 1000; tries++) {
    const found = [...document.querySelectorAll("button, input")]
      .find(element => (element.ariaLabel ?? element.textContent.trim()) === label)
    if (found) return found
    await settle()
  }
  throw new Error(`there's no control called ${label}`)
}

const steps = {
  wait,
  stall: seconds => wait(seconds, true),
  // The sound goes on, and the next frame is late.
  async lag(seconds) {
    now += 1000 * seconds
    await audio.renderUntilNow()
  },
  async click(label) { (await control(label)).click() },
  async slide(label, value) {
    const slider = await control(label)
    slider.value = value
    slider.dispatchEvent(new Event("input", { bubbles: true }))
  },
}

// Returns the left channel and then the right, from the moment that the page began its audio.
async function record() {
  for (const [name, ...details] of plan.steps) {
    await steps[name](...details)
    await settle()
  }
  if (audio?.state !== "running") throw new Error("the page never started its audio")
  audio.carryOn()
  const recording = await audio.recording
  return new Blob([recording.getChannelData(0), recording.getChannelData(1)])
}

addEventListener("load", () => record().then(
  samples => fetch("/heard", { method: "POST", body: samples }),
  error => fetch("/failed", { method: "POST", body: String(error) }),
))

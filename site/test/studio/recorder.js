// Runs before the page, and gives it an AudioContext that renders to a tape instead of a speaker.
// Every node is the browser's own. Frames come only as the tape advances, so a slow machine records
// the same thing as a fast one.
{
  const rate = 48000
  const framesInASecond = 25
  const tapeSeconds = 45

  const { resume, suspend } = OfflineAudioContext.prototype
  const frameCallbacks = new Map()
  let context, tape
  let callbackCount = 0, framesDrawn = 0, framesTaped = 0

  window.AudioContext = class extends OfflineAudioContext {
    // As in the strictest browsers, it stays paused until it's resumed during a press.
    state = "suspended"

    constructor() {
      super(2, tapeSeconds * rate, rate)
      if (context) throw new Error("the page made a second AudioContext")
      context = this
    }

    async resume() {
      await null
      if (navigator.userActivation.isActive) this.state = "running"
    }
  }

  window.requestAnimationFrame = callback => {
    frameCallbacks.set(++callbackCount, callback)
    return callbackCount
  }

  window.cancelAnimationFrame = id => frameCallbacks.delete(id)

  async function drawFrame() {
    const callbacks = [...frameCallbacks.values()]
    frameCallbacks.clear()
    for (const callback of callbacks) callback((1000 * framesDrawn) / framesInASecond)
    framesDrawn += 1
    await scheduler.postTask(() => {})
  }

  function roll() {
    if (tape) resume.call(context)
    else tape = context.startRendering()
  }

  async function tapeFrame() {
    const reached = suspend.call(context, ++framesTaped / framesInASecond)
    roll()
    await reached
  }

  window.recorder = {
    async wait(seconds) {
      for (let frame = 0; frame < Math.round(seconds * framesInASecond); frame++) {
        await drawFrame()
        if (context?.state === "running") await tapeFrame()
      }
    },

    now: () => framesTaped / framesInASecond,

    pause() {
      context.state = "suspended"
    },

    // Gives each ear's samples, as 32-bit floats in base64.
    async finish() {
      roll()
      const buffer = await tape
      const ears = [0, 1].map(ear => {
        const samples = buffer.getChannelData(ear).slice(0, this.now() * rate)
        return new Uint8Array(samples.buffer).toBase64()
      })
      return { rate, ears }
    },
  }
}

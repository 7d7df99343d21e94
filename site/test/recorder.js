// listen.py puts this in the page before the page's own script. It gives the page an AudioContext
// that renders to memory, and whose clock only moves when the test asks, so that a busy machine
// hears just what an idle one does. All the nodes are Chromium's own.
window.AudioContext = class extends OfflineAudioContext {
  // A browser may start a context suspended, and it's then silent until the page resumes it.
  #isAwake = false
  #hasStarted = false
  #output = new AnalyserNode(this, { fftSize: 32768 })

  constructor() {
    super({ numberOfChannels: 2, sampleRate: 48000, length: 48000 * 120 })
    this.#output.connect(super.destination)
    window.recorder = this
  }

  get destination() { return this.#output }

  get state() { return this.#isAwake ? "running" : "suspended" }

  async resume() { this.#isAwake = true }

  // Returns the last `count` samples, mixed down as a phone's one speaker does.
  async play(seconds, count) {
    if (!this.#isAwake) throw new Error("the page never resumed its AudioContext")
    const paused = super.suspend(this.currentTime + seconds)
    if (this.#hasStarted) super.resume()
    else super.startRendering()
    this.#hasStarted = true
    await paused

    const samples = new Float32Array(this.#output.fftSize)
    this.#output.getFloatTimeDomainData(samples)
    return Array.from(samples.slice(-count))
  }
}

// Adds up the energy of two inputs, on the audio thread.
registerProcessor("energy", class extends AudioWorkletProcessor {
  total = { seconds: 0, bass: 0, treble: 0 }

  process([[bass = []], [treble = []]]) {
    for (const sample of bass) this.total.bass += sample * sample / sampleRate
    for (const sample of treble) this.total.treble += sample * sample / sampleRate
    this.total.seconds += 128 / sampleRate
    this.port.postMessage(this.total)
    return true
  }
})

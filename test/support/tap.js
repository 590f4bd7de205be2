// Runs before the page, and overhears whatever it connects to the speakers. `tap.total` has the
// seconds that have been played so far, and the energy of their bass and their treble.
// `tap.first` keeps the first total that comes after a test has deleted it.
window.tap = { total: { seconds: 0, bass: 0, treble: 0 } }

const connect = AudioNode.prototype.connect
AudioNode.prototype.connect = function (to, ...rest) {
  if (to instanceof AudioDestinationNode) overhear(this)
  return connect.call(this, to, ...rest)
}

async function overhear(source) {
  const { context } = source
  tap.context = context
  await context.audioWorklet.addModule("/energy.js")
  const meter = new AudioWorkletNode(context, "energy", { numberOfInputs: 2, numberOfOutputs: 0 })
  meter.port.onmessage = event => {
    tap.total = event.data
    tap.first ??= event.data
  }
  for (const [input, type, frequency] of [[0, "lowpass", 100], [1, "highpass", 4000]]) {
    const filter = () => new BiquadFilterNode(context, { type, frequency })
    source.connect(filter()).connect(filter()).connect(filter()).connect(meter, 0, input)
  }
}

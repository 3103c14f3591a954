// listening.py adds this to the page. It listens in on whatever is connected to the loudspeaker,
// and notes the peak and the strength of each card's pitch, about six times a second.
window.ear = (() => {
  const samplesInMoment = 8192;
  const moments = [];
  let sampleRate = 48000;

  // Times are counted from the latest press, or from the latest change that another tab saved.
  let eventFrame = 0;
  for (const kind of ["click", "keydown", "storage"]) {
    addEventListener(kind, () => eventFrame = (ear.context?.currentTime ?? 0) * sampleRate, true);
  }

  // This runs on the audio thread, so it misses nothing when the page is busy.
  const recorder = `registerProcessor("ear", class extends AudioWorkletProcessor {
    samples = [];
    process([channels]) {
      for (let i = 0; i < 128; i++) this.samples.push(channels[0]?.[i] ?? 0);
      if (this.samples.length == ${samplesInMoment}) {
        this.port.postMessage({ samples: this.samples.splice(0), endFrame: currentFrame + 128 });
      }
      return true;
    }
  })`;

  function amplitudeOf(height, samples) {
    const step = 2 * Math.PI * 130.81 * 2 ** (height / 12) / sampleRate;
    let across = 0, along = 0;
    samples.forEach((sample, i) => {
      across += sample * Math.sin(step * i);
      along += sample * Math.cos(step * i);
    });
    return 2 * Math.hypot(across, along) / samples.length;
  }

  function note({ samples, endFrame }) {
    const amplitudes = Array.from({ length: 36 }, (_, height) => amplitudeOf(height, samples));
    const peak = Math.max(...samples.map(Math.abs));
    const height = amplitudes.indexOf(Math.max(...amplitudes));
    moments.push({ height, amplitudes, peak, samples, endFrame });
  }

  const secondsAt = frame => (frame - eventFrame) / sampleRate;
  const largest = numbers => numbers.reduce((most, it) => Math.max(most, Math.abs(it)));

  function samplesBetween(from, to) {
    return moments.flatMap(({ samples, endFrame }) => samples.filter((_, i) => {
      const seconds = secondsAt(endFrame - samples.length + i);
      return from <= seconds && seconds < to;
    }));
  }

  const connect = AudioNode.prototype.connect;
  AudioNode.prototype.connect = function (target, ...rest) {
    if (target instanceof AudioDestinationNode) {
      const { context } = this;
      ear.context = context;
      sampleRate = context.sampleRate;
      const address = URL.createObjectURL(new Blob([recorder], { type: "text/javascript" }));
      context.audioWorklet.addModule(address).then(() => {
        const mono = { channelCount: 1, channelCountMode: "explicit", numberOfOutputs: 0 };
        const tap = new AudioWorkletNode(context, "ear", mono);
        tap.port.onmessage = event => note(event.data);
        connect.call(this, tap);
      });
    }
    return connect.call(this, target, ...rest);
  };

  return {
    moments,
    seconds: () => moments.length * samplesInMoment / sampleRate,
    hasReached: seconds => secondsAt(moments.at(-1)?.endFrame) >= seconds,
    peak: (from, to) => largest(samplesBetween(from, to)),
    mostOf: height => Math.max(...moments.map(moment => moment.amplitudes[height])),

    // The sharpest bend in the wave. A tone's is tiny, and a click's is as large as its jump.
    jolt(from, to) {
      const wave = samplesBetween(from, to);
      return largest(wave.slice(2).map((sample, i) => sample - 2 * wave[i + 1] + wave[i]));
    },

    // Whether each of these pitches has been the loudest, in this order, and at least this loud.
    has(heights, amplitude) {
      let found = 0;
      for (const { height, amplitudes } of moments) {
        if (height === heights[found] && amplitudes[height] >= amplitude) found += 1;
      }
      return found == heights.length;
    },
  };
})();

// Records what a page really plays. These run in the page.

// From here on, `tape` is the left ear of all that's played.
export function record() {
  window.tape = [];
  const connect = AudioNode.prototype.connect;
  AudioNode.prototype.connect = function (target) {
    const recorder = this.context.createScriptProcessor(16384, 2, 1);
    recorder.onaudioprocess = ({ inputBuffer }) => tape.push(...inputBuffer.getChannelData(0));
    tape.rate = this.context.sampleRate;
    connect.call(this, recorder);
    connect.call(recorder, target);
    return connect.call(this, target);
  };

  // The times at which a pitch begins, in seconds. The next pluck may jolt one that's dying away.
  window.onsetsOf = (hertz) => {
    const [onsets, size] = [[], Math.round(tape.rate / 20)];
    for (let from = 0, isOn = false; from + size <= tape.length; from += size) {
      let [real, imaginary] = [0, 0];
      for (let at = from; at < from + size; at++) {
        real += tape[at] * Math.cos((2 * Math.PI * hertz * at) / tape.rate);
        imaginary += tape[at] * Math.sin((2 * Math.PI * hertz * at) / tape.rate);
      }
      const level = (2 * Math.hypot(real, imaginary)) / size;
      if (!isOn && level > 0.1 && from / tape.rate > (onsets.at(-1) ?? -1) + 0.65) onsets.push(from / tape.rate);
      isOn = level > (isOn ? 0.07 : 0.1);
    }
    return onsets;
  };
}

// Every pluck of First Breeze's flutes, once "Hear the tune" is over.
export async function plucks() {
  await until("the tune's end", () => button("Hear the tune").ariaPressed === "false");
  const length = tape.length;
  await until("the rest of the tape", () => tape.length > length + tape.rate / 2);
  const strings = Object.entries({ Hò: 523.26, Xự: 587.32, Xang: 698.46, Xê: 784 });
  return strings.flatMap(([name, hertz]) => onsetsOf(hertz).map((time) => ({ name, time }))).sort((a, b) => a.time - b.time);
}

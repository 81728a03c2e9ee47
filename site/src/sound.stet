// Plays notes through the browser, with the echo of a stone stairwell.
import browser
import storage
import ./score { Note }

// An exponential fade can't reach zero, so it ends here.
const silence = 0.0001

data Speaker { context: AudioContext, room: GainNode }

var speaker: Speaker? = none

live muted = storage.slot("muted", false)
pub live is_muted = @muted.value

pub fn toggle() { @muted.set(not @is_muted) }

// A browser allows sound only after a click or a key press, so call this from one.
pub fn wake() {
  if @speaker is some(speaker) {
    resume(speaker.context)
  } else if window.supports("AudioContext") {
    @speaker = new_speaker()
  }
}

// A phone suspends the sound when the page is left. If it won't come back, the game goes on
// without.
action resume(context: AudioContext) {
  overlap if running

  await context.resume() catch _ { return }
}

fn new_speaker() -> Speaker {
  context = AudioContext()
  room = GainNode(context)
  delay = DelayNode(context, delay_time: 0.23)
  muffle = BiquadFilterNode(context, frequency: 1800, type: :lowpass)
  decay = GainNode(context, gain: 0.36)
  room.connect(context.destination)
  room.connect(delay)
  delay.connect(muffle)
  muffle.connect(decay)
  decay.connect(room)
  Speaker { context, room }
}

pub fn play(note: Note) {
  if @is_muted { return }
  Speaker { context, room } = @speaker else return

  // Notes would pile up in a context that the browser has suspended, and then all sound at once.
  if context.state != :running { return }
  start = context.current_time + note.delay
  end = start + note.seconds
  tone = OscillatorNode(context)
  tone.frequency.set_value_at_time(note.hertz, start)
  tone.frequency.exponential_ramp_to_value_at_time(note.hertz * note.bend, end)
  envelope = GainNode(context)
  envelope.gain.set_value_at_time(0, start)
  envelope.gain.linear_ramp_to_value_at_time(note.volume, start + 0.005)
  envelope.gain.exponential_ramp_to_value_at_time(silence, end)
  side = StereoPannerNode(context, pan: note.pan)
  tone.connect(envelope)
  envelope.connect(side)
  side.connect(room)
  tone.start(start)
  tone.stop(end)
}

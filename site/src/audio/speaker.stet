// The only code that touches the browser's audio. It's behind a port so that tests can listen in.
import browser
import worker
import ./instruments { sample_rate }
import ./score { Score }

// A longer score is rendered in a worker, so that it doesn't hold up the page.
const longest_rendered_in_place = 3.0

pub port Speaker {
  // Returns as the sound starts. It's heard along with any that's already playing.
  play(score: Score) within forever
  hush()
}

pub data BrowserSpeaker {}

pub BrowserSpeaker is Speaker {
  fn play(self, score: Score) -> Speaker.play {
    await start(score)
    :ok
  }

  fn hush(self) { unplug() }
}

// A browser allows sound only after a click or a key press, so this is made for the first note.
var audio: AudioContext? = none

// Every sound goes through this node, so turning it down stops them all.
var outlet: GainNode? = none

fn start(score: Score) {
  if @audio is none and window.supports("AudioContext") { @audio = AudioContext() }
  context = @audio else return
  wake(context)

  samples = await render(score)
  buffer = AudioBuffer(length: samples.size, sample_rate: sample_rate)
  buffer.copy_to_channel(Float32Array(samples), 0)
  source = AudioBufferSourceNode(context, buffer: buffer)
  source.connect(plug_in(context))
  source.start()
}

// A phone suspends a page's audio during a call, or while the page is out of sight.
action wake(context: AudioContext) {
  restart if running

  await context.resume() catch _ {}
}

pub fn render(score: Score) -> List<F32> {
  if score.seconds() <= longest_rendered_in_place { return score.render() }
  await worker.run(() => score.render()) else score.render()
}

fn plug_in(context: AudioContext) -> GainNode {
  node = @outlet else GainNode(context)
  node.connect(context.destination)
  @outlet = node
  node
}

fn unplug() {
  node = @outlet.take() else return

  // A very short fade keeps it from clicking.
  node.gain.set_target_at_time(0.0, node.context.current_time, 0.015)
}

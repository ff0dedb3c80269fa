// Plays scores, and follows their cues so that the page can show what's being heard.
import storage
import ./audio/score { Cue, Score }
import ./audio/speaker { Speaker }

// This is how long a letter's animation takes.
const flight_time = 2200ms

pub type Part = phrase | tune

// A letter that has reached the door, and is either floating upstairs or falling to the floor.
pub data Flight { key number: Int, letter: u8 }

live muting = storage.slot("muted", false, on.outside_change: stop())
pub live is_muted = @muting.value

pub var playing: Part? = none
var last_cue: Cue? = none
pub live sounding_note = @last_cue?.note
pub live sung_note = if @last_cue?.is_sung == true { @sounding_note } else { none }

pub var flights: List<Flight> = []
var flight_count = 0

pub fn toggle_sound() {
  @muting.set(not @is_muted)
  stop()
}

// Plays a score in place of whatever is playing.
pub action perform(part: Part, score: Score) {
  restart if running

  Speaker.hush()
  @playing = part
  @last_cue = none
  if not @is_muted { _ = await Speaker.play(score) }

  began = Clock.monotonic()
  for cue in score.cues {
    await sleep(duration(cue.at) - (Clock.monotonic() - began))
    @last_cue = cue
    if cue.letter is some(letter) { launch(letter) }
  }

  await sleep(duration(score.seconds()) - (Clock.monotonic() - began))
  @playing = none
  @last_cue = none
}

// Plays one short sound, such as a key's, over whatever is playing.
pub action blip(score: Score) {
  overlap if running

  for letter in score.cues.filter_map(cue => cue.letter) { launch(letter) }
  if not @is_muted { _ = await Speaker.play(score) }
}

pub fn stop() {
  perform.stop()
  Speaker.hush()
  @playing = none
  @last_cue = none
}

action launch(letter: u8) {
  overlap if running

  number = @flight_count
  @flight_count += 1
  @flights.push(Flight { number, letter })
  await sleep(flight_time)
  @flights.retain(flight => flight.number != number)
}

fn duration(seconds: F64) -> Duration { Duration.from_ms((seconds * 1000.0).to_int_clamped(0)) }

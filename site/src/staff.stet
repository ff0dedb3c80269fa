// The tune as sheet music, with the player's words under its notes.
import ./melody { Tone, notes_in_bar }
import ./preview { Preview }
import ./sheet { Sheet }
import ./words { Word }

const notes_in_phrase = 8

// The staff's lines are at these steps, from the E at the bottom to the F at the top.
const line_steps = [2, 4, 6, 8, 10]
const middle_line = 6

fn height_of(step: Int) -> Int { 68 - 5 * step }

pub view Staff(tones: [Tone], sheet: Sheet, draft: Preview?, sounding: Int?, on.pick: Int) {
  <div class="staff" role="group" aria-label="The tune">
    for phrase in 0..tones.size / notes_in_phrase {
      <div class="phrase">
        <Clef/>
        for index in phrase * notes_in_phrase..(phrase + 1) * notes_in_phrase {
          tone = tones[index]
          <button
            type="button"
            class="plain cell note-{tone.note.name}"
            class.ends-bar={(index + 1) % notes_in_bar == 0}
            class.sounding={sounding == index}
            aria-label={describe(sheet, index)}
            aria-current={if sheet.cursor == index { "true" }}
            on.click={on.pick(index)}
          >
            <Engraving tone={tone}/>
            <span class="letter">{tone.note.label}</span>
            if draft is some(typing) and typing.start <= index < typing.end() {
              position = index - typing.start
              <Lyric
                word={typing.word}
                position={position}
                look={if position < typing.right_count { :penciled } else { :wrong }}
              />
            } else if sheet.start_of(index) is some(start) and sheet.starts[start] is some(word) {
              <Lyric word={word} position={index - start} look={:inked}/>
            } else {
              <span class="blank"></span>
            }
          </button>
        }
      </div>
    }
  </div>
}

fn describe(sheet: Sheet, index: Int) -> Text {
  name = "Note {index + 1}, {sheet.tune[index].label}"
  word = sheet.word_at(index) else return name
  "{name}, in {word.shouted()}"
}

type Look = inked | penciled | wrong

view Lyric(word: Word, position: Int, look: Look) {
  piece = word.pieces().get(position) else return

  <span
    class="lyric {look.name}"
    class.first={position == 0}
    class.last={position == word.notes.size - 1}
  >
    <span>{piece.before}<b>{piece.note.label}</b>{piece.after}</span>
  </span>
}

// The lines run past both edges, so that they meet their neighbors' however wide a cell is.
view Lines() {
  for step in line_steps {
    <path class="line" d="M-100 {height_of(step)}h300"/>
  }
}

view Clef() {
  <svg class="clef" viewBox="0 0 30 80" preserveAspectRatio="xMidYMid slice" aria-hidden="true">
    <Lines/>
    <path
      class="ink"
      d="M13 52c-5-5-1-12 5-11 9 2 8 17-3 17C3 58 1 45 9 37c6-6 12-11 12-20 0-11-8-8-8 3l5 45c1 9-9 9-9 3"
    />
  </svg>
}

view Engraving(tone: Tone) {
  y = height_of(tone.step)

  <svg
    class="engraving"
    viewBox="-70 0 140 80"
    preserveAspectRatio="xMidYMid slice"
    aria-hidden="true"
  >
    <Lines/>
    if tone.step == 0 { <path class="line" d="M-12 {y}h24"/> }
    if tone.step < middle_line {
      <path class="ink" d="M6 {y - 2}v-30"/>
      if tone.length == 1 { <path class="ink flag" d="M6 {y - 32}c1 8 11 9 7 20"/> }
    } else {
      <path class="ink" d="M-6 {y + 2}v30"/>
      if tone.length == 1 { <path class="ink flag" d="M-6 {y + 32}c1-8 11-9 7-20"/> }
    }
    <ellipse
      class="head"
      class.hollow={tone.length == 4}
      cy={y}
      rx="6.5"
      ry="4.8"
      transform="rotate(-20 0 {y})"
    />
    // A dot always sits in a space, and never on a line.
    if tone.length == 3 { <circle cx="13" cy={height_of(tone.step | 1)} r="1.8"/> }
  </svg>
}

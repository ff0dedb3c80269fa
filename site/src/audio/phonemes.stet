// Guesses how a word is pronounced, from its spelling. The singer is a cabbage, so near is enough.

// A stop shuts the mouth for a moment, and then lets out a puff of noise.
pub type Manner = vowel | flowing | stop

// `low`, `middle` and `high` are the mouth's three resonances, or formants, in hertz. `voice` and
// `hiss` say how much of the sound is sung and how much is noise, which is centered on
// `hiss_hertz`.
pub table Phoneme | manner: Manner | low: F64 | middle: F64 | high: F64 | voice: F64 | hiss: F64
    | hiss_hertz: F64 {
  a  | :vowel   | 720 | 1700 | 2450 | 1    | 0    | 3000
  ah | :vowel   | 730 | 1100 | 2500 | 1    | 0    | 3000
  eh | :vowel   | 540 | 1880 | 2500 | 1    | 0    | 3000
  ee | :vowel   | 300 | 2300 | 3000 | 1    | 0    | 3000
  ih | :vowel   | 410 | 2000 | 2600 | 1    | 0    | 3000
  oh | :vowel   | 520 | 860  | 2450 | 1    | 0    | 3000
  oo | :vowel   | 320 | 880  | 2250 | 1    | 0    | 3000
  uh | :vowel   | 620 | 1220 | 2450 | 1    | 0    | 3000
  er | :vowel   | 480 | 1320 | 1650 | 1    | 0    | 3000
  l  | :flowing | 340 | 1000 | 2800 | 0.7  | 0    | 3000
  r  | :flowing | 330 | 1080 | 1400 | 0.7  | 0    | 3000
  w  | :flowing | 300 | 640  | 2200 | 0.7  | 0    | 3000
  y  | :flowing | 280 | 2250 | 3000 | 0.8  | 0    | 3000
  m  | :flowing | 240 | 1000 | 2200 | 0.4  | 0    | 3000
  n  | :flowing | 240 | 1600 | 2600 | 0.4  | 0    | 3000
  ng | :flowing | 240 | 2100 | 2700 | 0.4  | 0    | 3000
  f  | :flowing | 340 | 1100 | 2100 | 0    | 0.3  | 7500
  v  | :flowing | 240 | 1100 | 2100 | 0.3  | 0.2  | 7500
  th | :flowing | 320 | 1400 | 2550 | 0    | 0.25 | 8500
  s  | :flowing | 320 | 1500 | 2600 | 0    | 0.8  | 6200
  z  | :flowing | 250 | 1500 | 2600 | 0.3  | 0.5  | 6200
  sh | :flowing | 300 | 1850 | 2750 | 0    | 1    | 2900
  h  | :flowing | 550 | 1500 | 2500 | 0    | 0.6  | 1400
  b  | :stop    | 200 | 900  | 2100 | 0.15 | 0.6  | 900
  d  | :stop    | 200 | 1650 | 2600 | 0.15 | 0.6  | 3800
  g  | :stop    | 200 | 1950 | 2400 | 0.15 | 0.8  | 2000
  j  | :stop    | 250 | 1850 | 2750 | 0.2  | 0.9  | 2900
  p  | :stop    | 380 | 900  | 2100 | 0    | 1    | 900
  t  | :stop    | 380 | 1650 | 2600 | 0    | 1    | 4500
  k  | :stop    | 320 | 1950 | 2400 | 0    | 1.3  | 2000
}

// Each rule has some letters and then their sounds, and the first that matches wins. A "#" is an
// end of the word, a capital is a long vowel, and a "_" is a silent e.
const rule_text = """
  #kn n, #gn n, #wr r, #rh r, #y y, mb# m, tion sh uh n, sion sh uh n, tUr_ t sh er, ous# uh s,
  ough oh, augh ah, eigh eh y, igh ah y, tch t sh, ch t sh, sh sh, th th, ph f, wh w, gh g, ck k,
  qu k w, dg j, ng_ n j, ng ng, nk ng k, ag_ ih j, g_ j, c_ s, ce s eh, ci s ih, cy s ee,
  air eh r, ear ee r, ee ee, ea ee, ie ee, ei ee, ey ee, oo oo, ew oo, ue oo, ui oo, ai eh y,
  ay eh y, oa oh w, ow# oh w, ow a w, ou a w, oi oh y, oy oh y, au ah, aw ah, all ah l,
  ar ah r, or oh r, er er, ir er, ur er, a# uh, e# ee, i# ee, o# oh w, y# ee,
  A eh y, E ee, I ah y, O oh w, U oo, Y ah y, a a, e eh, i ih, o ah, u uh, y ih,
  b b, c k, d d, f f, g g, h h, j j, k k, l l, m m, n n, p p, q k, r r, s s, t t, v v, w w,
  x k s, z z, _, #
  """

data Rule { letters: Text, sounds: List<Phoneme> }

const rules = rule_text.split(',').list().map(text => parse_rule(text))

fn parse_rule(text: Str) -> Rule {
  parts = text.words().list()
  Rule {
    letters: parts[0],
    sounds: parts[1..].map(name => Phoneme.from_name(name) else panic("no such phoneme")),
  }
}

pub fn pronounce(spelling: Str) -> List<Phoneme> {
  letters = "#{mark_silent_e(spelling)}#"
  var sounds = List<Phoneme>(), at = 0
  while at < letters.size {
    rule = rules.first_where(it => letters[at..].starts_with(it.letters))
      else panic("every letter has a rule")
    at += rule.letters.size

    // A double letter is only said once.
    for sound in rule.sounds {
      if sounds.last() != sound { sounds.push(sound) }
    }
  }

  sounds
}

// Turns "baked" into "bAk_d", and "babble" into "babbul".
fn mark_silent_e(spelling: Str) -> Text {
  (stem, some(ending)) = spelling.cut_last('e') else return spelling
  shape = shape_of(stem)
  if not (["", "s", "d"].has(ending) and shape.has('v') and shape.ends_with("c")) {
    return spelling
  }

  last = stem[stem.size - 1]
  is_spoken = (ending == "d" and "td".has(last)) or (ending == "s" and "cghsxz".has(last))
  tail = if is_spoken { "_i{ending}" } else { "_{ending}" }
  if last == 'l' and shape.ends_with("cc") and not stem.ends_with("ll") {
    return "{stem[..stem.size - 1]}ul{ending}"
  }

  is_unstressed = shape.bytes.count(it => it == 'v') > 1
    and ["ag", "er", "en", "el"].any(it => stem.ends_with(it))
  if is_unstressed or not "c{shape}".ends_with("cvc") { return "{stem}{tail}" }
  vowel = stem.size - 2
  "{stem[..vowel]}{stem[vowel..vowel + 1].upper_ascii()}{Char(last)}{tail}"
}

// A "v" for each vowel, and a "c" for each consonant.
fn shape_of(letters: Str) -> Text {
  letters.bytes.map(letter => if "aeiouy".has(letter) { "v" } else { "c" }).join("")
}

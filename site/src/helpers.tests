import ./words { Word }

pub fn word(spelling: Str) -> Word { Word.of(spelling) else panic("that word is all thumps") }

// The words in a text such as "bad cabbage".
pub fn words_in(text: Str) -> List<Word> { text.words().list().map(spelling => word(spelling)) }

pub fn written(lyric: [Word]) -> Text { lyric.map(it => it.spelling).join(" ") }

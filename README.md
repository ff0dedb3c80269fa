# Seven Letters Get Upstairs

A word game. A band rehearses in the basement, and only the letters A to G get through the door, as notes. CABBAGE comes through whole, and DRAGON leaks out as D, A, G with thumps between. Cover the band's melody with words, in as few as you can. The door then swings open, and a cabbage sings your lyric with the full band. The page synthesizes every sound itself.

    stet run --watch    # serves it at http://127.0.0.1:8080
    stet test --scripts # needs Node 22.15 or later, and Chromium
    stet prove
    stet release        # writes the site to site/dist

It's written in Stet, whose pages are experimental. It has only been tried in Chromium.

## How to play

- Type a word, and press Enter or Space. It goes at the cursor if it fits there, and otherwise wherever it replaces the fewest words. Click a note to move the cursor. In an empty field, the arrows move it and Backspace erases a word.
- **Hint** gives the shape of the best word to start the gap with, such as `D·AG··`, and then its letters one by one. **Songbook** lists the words that fit at the cursor. Each use of either is counted in your result.
- There's a tune for each day, by your own calendar, and new ones of 8, 16 or 32 notes. The bare address `/` opens today's. Each has an address of its own too, such as `/?tune=20270108` for that day's, and the browser keeps your words for each.
- When you've finished, you can save the song as a WAV file, or copy a challenge for a friend.

## The rules

These are proved, for any list of words, of every call that returns.

| Rule | Where |
|-|-|
| A word's notes are exactly its letters from A to G, in order, with none skipped. Only a word with no such letter has no notes. | words.stet |
| A word is cut into one piece for each of its notes, with no letter lost. A hint shows its notes, and hides just the thumps that haven't been made out. | words.stet, hints.stet |
| The score for the tune has each of its pitches, in order. The score for a word has the pitches above it, and a thump for each other letter. | audio/door.stet |
| Every melody that's written can be covered by listed words. | puzzle.stet |
| The par lyric covers the melody, and no covering by listed words is shorter. | covering.stet, puzzle.stet |
| A word is accepted if, and only if, it's listed and its notes come in a row in the tune. A refused word leaves the sheet as it was. | entry.stet |
| An accepted word goes at the cursor if it fits there, and otherwise where it replaces the fewest words, which is where the preview has it. It replaces only words that share a note with it. Erasing takes just the word under one note. | entry.stet, sheet.stet, preview.stet |
| Typing any correct covering on an empty sheet, from first word to last, finishes the lyric. | entry.stet |
| Typing it in any other order gives just that lyric, if each word's first note is clicked before it's typed. | entry.stet |
| Words on the sheet never overlap. The lyric is finished just when every note has a word, and then it sounds exactly the tune. | sheet.stet |
| The sheet only ever has listed words, however they were typed or loaded. So a finished lyric is never under par. | round.stet |
| "The best you can do" is the size of a lyric that keeps the player's words, and no way to finish with them is shorter. Each gap's words are the fewest that cover it. | hints.stet |
| The songbook's shelves have every listed word that fits at a note, and no others. | hints.stet |
| The words that are saved from a sheet load as they were. No list of saved words can crash the loading, and no saved count can overflow as it's added to. | progress.stet |

**Out of order and without the clicks, a correct covering may not finish.** Each word is still accepted, but it may fit somewhere that the player didn't mean, and later words then replace it. On Single no. 1, GO IF BY BACK DEFROSTED LIFEGUARD leaves three notes open.

The proofs stop at the page and at the score. These are only tested:

- that each key and button makes the right call, through game.stet and round.stet, and all that the page shows. game.tests plays eight tunes against a plain model, and reads back the words, par, the door, the hints and "You can still make par" after each move;
- that the built-in list lets the band finish writing any tune, and has a word for each note alone, so that a hint can fill any gap. The page would panic if either were false;
- that a seed's tune doesn't change, which is checked for 300 of them;
- lower-casing what's typed, which gap a hint is about, and the wording of each message;
- the browser's storage: reloads, two tabs, full storage and damaged text;
- the sound. Tests measure the samples' pitch, timing and loudness, and read the saved WAV file back. test/listen.mjs records what the built site sends to Chromium's speakers, and checks a key, the tune, the song's solo, Stop and Mute. Nobody has yet judged it by ear.

## Choices that the brief left open

- The list has about 15,700 words, made from a vocabulary that was written for this page and English's regular endings. It isn't a full dictionary, and par is the fewest *listed* words.
- A word may be used twice. One with no letter from A to G covers nothing, so it's refused.
- Melodies are written from vocabulary/favorites.txt, so changing that file changes every seed's tune. Adding to the other files can only lower a par.
- A saved word that's unlisted or out of place is dropped, and a count of hints stops at 4,294,967,295. If the saved text can't be read at all, every tune starts afresh.
- The singer guesses pronunciation from spelling, and often gets it wrong.

## The code

It's all in site/src. The rules are in the files above, and round.stet ties them into the one value that the page plays on. The state is in game.stet, tunes.stet and player.stet, and the views start at app.stet. scene/ draws the house and the band. audio/ turns a lyric into samples with plain functions, and only its speaker.stet touches the browser.

Of Stet's parts, the page uses the look, icons, dialog and toasts. It leaves out combobox, since suggesting words as you type would solve the puzzle, and tabs, since the buttons at the top make new tunes and don't switch between panels.

# Seven Letters Get Upstairs

A word game. A band rehearses in the basement, and only the letters A to G get through the door, as notes. CABBAGE comes through whole, and DRAGON leaks out as D, A, G with thumps between. Cover the band's melody with words, in as few as you can. The door then swings open, and a cabbage sings your lyric with the full band. The page synthesizes every sound itself.

    stet run --watch    # serves it at http://127.0.0.1:8080
    stet test           # needs Node 22.15 or later, and Chromium
    stet prove
    stet release        # writes the site to site/dist

It's written in Stet, whose pages are experimental. It has only been tried in Chromium.

## How to play

- Type a word, and press Enter or Space. It goes at the cursor if it fits there, and otherwise wherever it replaces the fewest words. Click a note to move the cursor. In an empty field, the arrows move it and Backspace erases a word.
- **Hint** gives the shape of the best word to start the gap with, such as `D·AG··`, and then its letters one by one. **Songbook** lists the words that fit at the cursor. Each use of either is counted in your result.
- There's a tune for each day, by your own calendar, and new ones of 8, 16 or 32 notes. The address names the tune, and the browser keeps your words for each.
- When you've finished, you can save the song as a WAV file, or copy a challenge for a friend.

## The rules

These are proved, for any list of words, of every call that returns.

| Rule | Where |
|-|-|
| A word's notes are exactly its letters from A to G, in order, with none skipped. | words.stet |
| Every melody that's written can be covered by listed words. | puzzle.stet |
| The par lyric covers the melody, and no covering by listed words is shorter. | covering.stet, puzzle.stet |
| A word is judged to fit if, and only if, it's listed and its notes come in a row in the tune. A refused word leaves the sheet as it was. | entry.stet |
| Entering any correct covering on an empty sheet, from first word to last, finishes the lyric. | entry.stet |
| Words on the sheet never overlap. The lyric is finished just when every note has a word, and then it sounds exactly the tune. | sheet.stet |

The rest is only tested:

- that the built-in list always lets the band finish writing a tune, and that a seed gives the same tune each time;
- lower-casing what's typed, entering words in other orders, erasing, hints and saving;
- all that the page shows, including par, which is also compared with a plain model;
- the sound. Tests measure its pitch, timing and loudness, but nobody has yet judged it by ear.

## Choices that the brief left open

- The list has about 15,700 words, made from a vocabulary that was written for this page and English's regular endings. It isn't a full dictionary, and par is the fewest *listed* words.
- A word may be used twice. One with no letter from A to G covers nothing, so it's refused.
- Melodies are written from vocabulary/favorites.txt, so changing that file changes every seed's tune. Adding to the other files can only lower a par.
- The singer guesses pronunciation from spelling, and often gets it wrong.

## The code

It's all in site/src. The rules are in the files above, the state is in game.stet, tunes.stet and player.stet, and the views start at app.stet. scene/ draws the house and the band. audio/ turns a lyric into samples with plain functions, and only its speaker.stet touches the browser.

Of Stet's parts, the page uses the look, icons, dialog and toasts. It leaves out combobox, since suggesting words as you type would solve the puzzle, and tabs, since the buttons at the top make new tunes and don't switch between panels.

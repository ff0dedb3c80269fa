# Seven Letters Get Upstairs

A word game. A band rehearses in the basement, and only the letters A to G get through the door, as notes. CABBAGE comes through whole, and DRAGON leaks out as D, A, G with thumps between. Cover the band's melody with words, in as few as you can. The door then swings open, and a cabbage sings your lyric with the full band. The page synthesizes every sound itself.

    stet run --watch    # serves it at http://127.0.0.1:8080
    stet test --scripts # needs Node 22.15 or later, and Chromium
    stet prove
    stet release        # writes the site to site/dist

It's written in Stet, whose pages are experimental. It has only been tried in Chromium.

## How to play

- Type a word, and press Enter or Space. Earlier words move to make room for it, if they can. Click a note to move the cursor. In an empty field, the arrows move it and Backspace erases the word at or before it.
- On an unfinished sheet, typing goes to the field after a click on a button, and however the Songbook or the gig book is closed. If you press Mute by keyboard, the focus stays there. On a touch screen, the field waits to be tapped.
- A refused word stays in the field to be corrected, along with any after it. Words after the one that finishes the lyric are dropped.
- **Hint** gives the shape of the best word to start the gap with, such as `D·AG··`, and then its letters one by one. **Songbook** lists the words that fit at the cursor. Each use of either is counted in your result.
- There's a tune for each day, by your own calendar, and new ones of 8, 16 or 32 notes. The bare address `/` opens today's. Each has an address of its own too, such as `/?tune=20270108` for that day's, and the browser keeps your words for each. A single whose number is a real date, in eight digits, is that day's tune. Unless it's today's, its title is its date.
- When you've finished, you can save the song as a WAV file, or copy a challenge for a friend.
- If you finish over par, you can look at a lyric that makes par. From then on, that tune's result ends ", answer seen", even after Start over.

## British spelling

The band takes both spellings of a word, such as FLAVOR and FLAVOUR, with the same endings, and one lyric may mix them. The **British spelling** box, below the sheet, says which the band itself uses: in hints, in the Songbook, and in the lyric that makes par. It's clear at first, for American. The browser remembers it, for every tune and tab.

- A change shows at once, and is no hint. A hint stays on the same word, with as many thumps made out, so `Y·DE·ED` becomes `Y·DE··ED`.
- Your own words stay as you typed or picked them: on the sheet, in the song, and in a best.
- Some pairs play different notes, such as GRAY and GREY, or LASAGNA and LASAGNE. There the tune decides: a hint and the par lyric keep the spelling that plays its notes, and the Songbook lists the one that fits.
- Where both spellings fit at the cursor, the Songbook lists only the box's. That's so even if one covers more notes, as DOUGHNUT does than DONUT. The other can still be typed.
- After a click on the box, typing goes to the field again. After Space, the focus stays on the box.

These must always hold:

- Every word that was accepted before there was a box still is, and the box never changes whether a typed word is accepted.
- Ticking or clearing the box changes no tune, par, sheet, best or count of hints.

## Where a word goes

An accepted word is placed by the first of these that applies. The preview shows that place, and the line under the field names the words that will move or be replaced.

1. If you chose the cursor's note and the word fits there, it goes there, and replaces what it overlaps. A note is chosen by a click, the arrows, erasing, Hint, or picking a word from the Songbook. It stays chosen until a word is accepted. The cursor isn't saved, so a reload, or a change to the words in another tab, ends the choice too.
2. If it and all the words on the sheet can sit under the tune together, nothing is replaced, and earlier words move as needed. The new word goes at the cursor if any arrangement allows that. After that, as few words move as can.
3. Otherwise it goes at the cursor if it fits there, or else at the first of the places where it replaces the fewest words. Nothing moves.

Ties in the second rule are settled from the left. At the first note where two arrangements differ in their words of two or more notes, the one that begins the longer word there wins. Then the new word, followed by those that move in their order on the sheet, each takes the first place that's left for its notes.

## Your best

A *finish* is the moment that a typed or picked word completes the lyric. Each tune keeps its best: the lyric, with the count of hints and "answer seen" as they stood at that moment. A later finish replaces it only by having fewer words, and one with the answer seen never replaces one without.

Whenever the sheet isn't that lyric, the page shows your best, and **Bring it back** puts it on the sheet and opens the door. That isn't a finish, and nor is a reload. The result line and the challenge are about the sheet, with the tune's hints and mark as they are now.

## The gig book

Looking at it is no hint.

- **The streak** is the run of days that ends today, or yesterday if today doesn't count yet. A day counts if its tune was finished on that very day, by your calendar at that moment, however well. Catching up, or playing ahead by address, doesn't count. The longest run is shown too.
- **The calendar** pages back from this month, and its weeks begin on Monday. A day is marked "par" if its best is on par with the answer unseen, "finished" if it has any other best, and else "begun" if its sheet has words. Press a day to open its tune. Tab and the arrows move between days. Days after today have no mark, and can't be pressed.
- **The list** has every other tune that has a best or any words, with its best or else the notes that are left. The one whose words changed last comes first. Those from older saves come last: jingles, then singles, then epics, each from the lowest number up.

These must always hold:

- Nothing that's played afterwards, in this tab or another, makes a tune's best worse or loses it, whatever words that tab knows. The Limits say what a tab from an earlier release can still do.
- Every best that's shown covers its tune with listed words, and is measured against the true par, whatever the save holds.
- The streaks count exactly the days whose tune was finished on that day.

## High contrast and large text

- In forced colors, the sheet is drawn in the system's colors. A placed word is a solid bar, and one that isn't placed yet has a dashed edge, or a dotted one where it's out of tune. The cursor's note has a frame.
- On a screen 390 pixels wide, everything fits at any font size from 16 to 32, with no sideways scrolling. Rows of buttons and counts wrap. A staff keeps its eight notes and a week its seven days, so the letters on the staff, and the names of months and weekdays, stop growing when they fill it.

## Saves

- Each tune has its own entry in the browser's local storage, under a key such as `progress/single-20270108`. A save from before the gig book, which has them all under `progress`, is left as it is. A tune is read from there until it's next played.
- In such a save, a finished sheet is that tune's best, with the hints and mark that it has. It doesn't count for a streak.
- An entry that can't be read costs only its own tune, which starts afresh with no notice. If that's a day's tune, the day no longer counts for a streak. The old text is kept, under `progress.unread/` and the tune's name once it's played again, or in the older save.
- Releases with different words share one save, so it keeps every finish that has been a best, in order of merit. A page's best is the first of them that's a covering by its own words. If there's none, a finished sheet takes its place, and is saved as a best before the page changes it.
- So a best with a word that the page doesn't know isn't shown, and blocks no other. On a page that knows its words it's the best again, unless a later finish has beaten it by the rule in "Your best". Either way, the day still counts for a streak if it did before.

## Limits

- Erasing has no Undo. Start over, Erase and Backspace act at once, and are saved. Backspace takes the word at or before the cursor, which may not be the last one typed.
- Bring it back replaces an unfinished attempt, on the sheet and in the save, with no Undo.
- Hints and "the best you can do" leave the words where they are. A later word that moves them may do better: on Single no. 1, with FEW on note 8 and GLAD on note 3, the line says 7 words, and it can be finished in 5.
- After midnight, the bare address opens the new day's tune, and yesterday's words are kept.
- A browser has no lock on its storage, so if two tabs save the same tune within a few milliseconds, one save may be lost.
- What can't be saved while storage is full lasts until a reload, or until another tab saves that tune. The notice of that comes only once, so a later finish and its streak day can be lost unannounced.
- A tab from an earlier release, one that refuses CHILD, can still lose a best, and so can a rollback to one. When it saves a tune, it keeps only the top best, and only if it knows its words. Reload such a tab before playing in it.
- A word on the sheet that a page doesn't know isn't shown, and goes when that page next saves the sheet's words.
- A finished sheet that stands in for a hidden best is kept only if it's changed on a page where it stands in. A page that shows the real best doesn't keep it.
- The page from before the gig book, in a tab that's still open or after a rollback, sees only the older save. It can't harm a tune that has been played since, but its Start over still loses the finish of one that hasn't.

## The rules

The rules in this table are proved. A *covering* is a row of listed words that sounds the whole tune, and the *sheet* is the tune with the player's words under it.

The proofs say that an answer is right, and not that the page never crashes or hangs. They hold for any list of words. Each is about one list, unless it names a page with other words.

| Rule | Where |
|-|-|
| A word's notes are exactly its letters from A to G, in order, with none skipped. Only a word with no such letter has no notes. | words.stet |
| A word is cut into one piece for each of its notes, with no letter lost. A hint shows its notes, and hides just the thumps that haven't been made out. | words.stet, hints.stet |
| While the door is shut, the tune's music has each of its notes, in order. An accepted word's music has the word's notes, and a thump for each other letter. | audio/door.stet |
| Every melody that's written can be covered by listed words. | puzzle.stet |
| The par lyric covers the melody, and no covering by listed words is shorter. | covering.stet, puzzle.stet |
| A word is accepted if, and only if, it's listed, its notes come in a row in the tune, and the lyric isn't finished yet. Any other leaves the sheet as it was. | entry.stet, round.stet |
| An accepted word is placed by the three rules in "Where a word goes", apart from how ties are settled. So other words move to make room whenever they can. The new word goes at the cursor if possible, and as few words move as can. A word replaces only those that share a note with it. Erasing takes just the word under one note. | landing.stet, entry.stet, sheet.stet |
| Making room never adds, drops or changes a word, and every word still sits under its own notes. | landing.stet, sheet.stet |
| The preview has the place that the word will take, and just the words that will move, in their order on the sheet. | preview.stet, landing.stet |
| From an empty sheet, the words of any covering finish the lyric in whatever order they're typed, wherever the cursor starts, so long as the player doesn't move it between words. | entry.stet |
| Whatever was on the sheet, a covering's words in any order give just that lyric, if each word's first note is clicked before it's typed. The page stops taking them if the lyric is finished on the way. | entry.stet |
| Words on the sheet never overlap. The lyric is finished just when every note has a word, and then it sounds exactly the tune. | sheet.stet |
| The sheet only ever has listed words, however they were typed or loaded. So a finished lyric is never under par. | round.stet |
| "The best you can do" is the size of a lyric that keeps the player's words where they are, and no way to finish with them there is shorter. Hints are drawn from the fewest words that cover a gap. | hints.stet |
| The Songbook offers every listed word that fits at a note, and no others. If a word fits in both spellings, it offers only the one that the British spelling box asks for. | hints.stet |
| When the band respells a word, it uses the box's spelling if that's listed and plays the same notes. Otherwise it leaves the word alone. In either spelling, the par lyric covers the tune and makes par. | dialect.stet, round.stet |
| The words that are saved from a sheet load as they were. No list of saved words can crash the loading, and taking a hint can't overflow a saved count. | progress.stet |
| A finish becomes the best by the rule in "Your best". Once a tune has a best, no other word, hint, erasing or look at the answer changes it or loses it. | deeds.stet |
| Whatever words a page knows, no play on it takes a best out of the save. On any page that knows those words and more, including the ones on the saved sheet, the best stays just as it was, or gives way to one that beats it by that rule. That's for a sheet as a page saves it, and not one that's edited by hand. | deeds.stet, bests.stet |
| Whatever the save holds, a best covers its own tune with listed words, and is measured against the true par, both under the sheet and in the gig book. A best that was saved loads as it was, and Bring it back gives just that lyric. | finish.stet, round.stet, gigs.stet |
| A tune is a day's just when it's a single whose number is that date, in eight digits. | tune_names.stet |
| A day counts just when a finish of its tune is recorded with that date, and no play takes that back. The streak is the whole run of such days that ends today, or else yesterday. "Longest" is the longest such run. | deeds.stet, streaks.stet |
| The gig book picks for its list just the tunes that aren't a day's and have a saved best or words. The one that's recorded as changing last comes first. | gigs.stet |

The proofs stop short of the page and the sound. These are only tested:

- that each key and button makes the right call, through game.stet and round.stet, and all that the page shows. game.tests plays eight tunes against a plain model, and reads back the words, par, the door, the hints and "You can still make par" after each move;
- which moves are recorded as a finish, and with what date, and that each is added to the newest save. deeds.tests plays two tabs over two days against a plain model, and reads back the bests, the marks and the streaks;
- that a page which knows every word has just the best that all the finishes give, and that a saved best gets no worse on a page with fewer or other words. progress.tests plays drawn moves on four such pages against a plain model;
- that each move's words are saved, that each hint is counted, and that only a finish gives a tune its first best;
- that a finished sheet counts as the best in an older save, or where no saved best can be shown;
- the calendar and its marks, the notes left, recording which tune changed last, and the order of older saves;
- that each tune picked for the gig book's list gets its row, unless nothing that's saved for it is usable;
- which words are pairs and which side each is on, that every word from an earlier release is still listed, that 900 common words are listed with their endings, and that leaving out a spelling never empties a shelf of the Songbook or hides the word that a hint gives;
- that the box is remembered, that hints follow it and keep their thumps, and that it leaves the sheet, the best and the count of hints alone. The code that accepts a word is never told of the box;
- how ties in placing a word are settled. landing.tests plays small sheets against a model that tries every arrangement;
- that typing doesn't lag. test/typing.mjs times each key in the built site, on three crowded epics that were picked to be slow. test/gig_book.mjs times typing, opening the gig book and turning a month, with three years of days and a thousand epics saved;
- which presses choose a note, where the cursor goes after a word, what stays in the field, where the focus goes, and ", answer seen". app.tests clicks each kind of control on an unfinished sheet, and looks for the focus in the field;
- high contrast and large text. test/high_contrast.mjs reads the sheet back from pictures in Chromium's forced colors, dark and light. test/large_text.mjs measures nine screens at each font size from 16 to 32;
- that the built-in list lets the band finish writing any tune, and has a word for each note alone, so that a hint can fill any gap. The page would panic if either were false;
- that a seed's tune doesn't change, which is checked for 300 of them;
- which tune is today's, and that Back and Forward find the same tunes on a later day;
- lower-casing what's typed, which gap a hint is about, and the wording of each message;
- the browser's storage: reloads, two tabs, full storage, older saves and damaged text;
- the sound, including each note's pitch and timing, and all of the song that plays once the door is open. Tests measure the samples, and read the saved WAV file back. test/listen.mjs records what the built site sends to Chromium's speakers, and checks a key, the tune, the song's solo, Stop and Mute. Nobody has yet judged it by ear.

## Choices that the brief left open

- The list has about 16,000 words, made from a vocabulary that was written for this page and English's regular endings. No dictionary has checked its spelling. It isn't a full dictionary, it has no names, and par is the fewest *listed* words.
- vocabulary/pairs.txt has 127 pairs of spellings, with each ending written out. Words that are only sometimes spelled differently, such as METER, DISK and PRACTICE, aren't paired. Nor is PLOUGH, since PLOW has no notes.
- A word may be used twice. One with no letter from A to G covers nothing, so it's refused.
- Melodies are written from vocabulary/favorites.txt, so changing that file changes every seed's tune. Adding to the other files can only lower a par, and a saved best is then measured against the lower one. New words, a new pair's among them, belong at the end of latecomers.txt, each with its endings written out, where they can't take a hint from an older word with the same notes.
- A saved word that's unlisted or out of place is dropped, and a count of hints stops at 4,294,967,295.
- The singer guesses pronunciation from spelling, and often gets it wrong.

## The code

It's all in site/src. The rules are in the files above, and round.stet ties them into the one value that the page plays on. layout.stet is the search that makes room, and proofs/ has the lemmas about it. The state is in game.stet, tunes.stet, player.stet and spelling_box.stet, saves.stet keeps it in the browser, every change to a save goes through deeds.stet, bests.stet ranks a tune's bests, and the views start at app.stet. scene/ draws the house and the band. audio/ turns a lyric into samples with plain functions, and only its speaker.stet touches the browser.

Of Stet's parts, the page uses the look, icons, dialog and toasts. It leaves out combobox, since suggesting words as you type would solve the puzzle, and tabs, since the buttons at the top make new tunes and don't switch between panels. The gig book leaves out data_table, since its list has one fixed order and each row is a single button. A table would also need every row's result at once, which takes seconds for a thousand tunes, where a loop with `row_height` judges only those in sight. The calendar is written by hand, since this copy of Stet has no date_picker.

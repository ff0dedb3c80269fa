# Seven Letters Get Upstairs

This page is a word game. A band rehearses in the basement, and only the letters A to G get through the door, as notes. CABBAGE comes through whole, and DRAGON leaks out as D, A, G with thumps between. You cover the band's melody with words, in as few as you can. The door then swings open, and a cabbage sings your lyric with the full band.

## Finish your first tune

You need Stet, and Node 22.15 or later. Stet's pages are experimental, and this one has only been tried in Chromium.

1. Run `stet run --watch` in this folder.
2. Open <http://127.0.0.1:8080/?tune=1>. That's Single no. 1, whose notes are F E G A D D E F E D B A C B F G.
3. Type `lifeguard` and a space. It covers the first five notes, F E G A D.
4. Type `defrosted bacon bullfrog`, with a space after each word.

The door opens, the band plays, and the result line says:

> **4 words, right on par.** The songbook has no shorter way.

## What's proved, and what's only tested

The rules of the puzzle are proved. A word sounds exactly its letters from A to G, every melody can be covered, par is the true fewest words, and any correct covering is accepted. It's also proved that play never makes the page's best worse, and that a streak is the whole run of days that are recorded as counting.

The page around those rules is only tested. That includes its buttons, all that it shows, the browser's storage, the list of words, its speed and its sound. Tests measure the sound's samples, but nobody has judged it by ear.

[The checks in detail](#the-checks-in-detail) says just what each covers.

## The rules

A *covering* is a row of listed words that sounds the whole tune. The *sheet* is the tune with the player's words under it. A *finish* is the moment that a typed or picked word completes the lyric.

### These must always hold

- A word sounds exactly its letters from A to G, in order, with none skipped.
- Every melody can be covered by listed words.
- Par is the true fewest listed words, and any correct covering is accepted.
- The page synthesizes every sound itself.
- Every word that an earlier release accepted is still accepted.
- The British spelling box never changes whether a typed word is accepted, or any tune, par, sheet, best or count of hints.
- Nothing that's played afterwards, in this tab or another, makes a tune's best worse or loses it, whatever words that tab knows. The [Limits](#limits) say what a tab from an earlier release can still do.
- Every best that's shown covers its tune with listed words, and is measured against the true par, whatever the save holds.
- The streaks count exactly the days whose tune was finished on that day.

### Tunes

- There's a tune for each day, by your own calendar, and there are new ones of 8, 16 or 32 notes: jingles, singles and epics. The browser keeps your words for each.
- The bare address `/` opens today's tune, so after midnight it opens the new day's. Each tune has an address of its own too, such as `/?tune=20270108`.
- A single whose number is a real date, in eight digits, is that day's tune. Unless it's today's, its title is its date.

### Playing

- Type a word, and press Enter or Space. Click a note to move the cursor. In an empty field, the arrows move it and Backspace erases the word at or before it, which may not be the last one typed.
- A word may be used twice. One with no letter from A to G covers nothing, so it's refused.
- A refused word stays in the field to be corrected, along with any after it. Words after the one that finishes the lyric are dropped.
- **Hint** gives the shape of the best word to start the gap with, such as `D·AG··`, and then its letters one by one. **Songbook** lists the words that fit at the cursor. Each use of either is counted in your result.
- When you've finished, you can save the song as a WAV file, or copy a challenge for a friend.
- If you finish over par, you can look at a lyric that makes par. From then on, that tune's result ends ", answer seen", even after Start over.
- On an unfinished sheet, typing goes to the field after a click on a button or the British spelling box, and however the Songbook or the gig book is closed. If you press Mute or the box by keyboard, or Today on today's tune, the focus stays there. On a touch screen, the field waits to be tapped.

### Where a word goes

An accepted word is placed by the first of these that applies. The preview shows that place, and the line under the field names the words that will move or be replaced.

1. If you chose the cursor's note and the word fits there, it goes there, and replaces what it overlaps. A note is chosen by a click, the arrows, erasing, Hint, or picking a word from the Songbook. It stays chosen until a word is accepted. The cursor isn't saved, so a reload, or a change to the words in another tab, ends the choice too.
2. If it and all the words on the sheet can sit under the tune together, nothing is replaced, and earlier words move as needed. The new word goes at the cursor if any arrangement allows that. After that, as few words move as can.
3. Otherwise it goes at the cursor if it fits there, or else at the first of the places where it replaces the fewest words. Nothing moves.

Ties in the second rule are settled from the left. At the first note where two arrangements differ in their words of two or more notes, the one that begins the longer word there wins. Then the new word, followed by those that move in their order on the sheet, each takes the first place that's left for its notes.

### British spelling

The band takes both spellings of a word, such as FLAVOR and FLAVOUR, with the same endings, and one lyric may mix them. The **British spelling** box, below the sheet, says which the band itself uses in hints, in the Songbook, and in the lyric that makes par. It's clear at first, for American, and the browser remembers it for every tune and tab.

- A change shows at once. A hint stays on the same word, with as many thumps made out, so `Y·DE·ED` becomes `Y·DE··ED`.
- Your own words stay as you typed or picked them: on the sheet, in the song, and in a best.
- Some pairs play different notes, such as GRAY and GREY. There a hint and the par lyric keep the spelling that plays the tune's notes, and the Songbook lists the one that fits.
- Where both spellings fit at the cursor, the Songbook lists only the box's, even if the other covers more notes, as DOUGHNUT does than DONUT.

### Your best

Each tune keeps its best finish: the lyric, with the count of hints and "answer seen" as they stood at that moment. A later finish replaces it only by having fewer words, and one with the answer seen never replaces one without.

Whenever the sheet isn't that lyric, the page shows your best, and **Bring it back** puts it on the sheet and opens the door. That isn't a finish, and nor is a reload. The result line and the challenge are about the sheet, with the tune's hints and mark as they are now.

### The gig book

Looking at the gig book is no hint.

- **The streak** is the run of days that ends today, or yesterday if today doesn't count yet. A day counts if its tune was finished on that very day, by your calendar at that moment, however well. So catching up, or playing ahead by address, doesn't count. The longest run is shown too.
- **The calendar** pages back from this month, and its weeks begin on Monday. A day is marked "par" if its best is on par with the answer unseen, "finished" if it has any other best, and else "begun" if its sheet has words. Press a day to open its tune. Tab and the arrows move between days. Days after today have no mark, and can't be pressed.
- **The list** has every other tune that has a best or any words, with its best or else the notes that are left. The one whose words changed last comes first. Those from an older save come last: jingles, then singles, then epics, each from the lowest number up.

### High contrast and large text

- In forced colors, the sheet is drawn in the system's colors. A placed word is a solid bar, and one that isn't placed yet has a dashed edge, or a dotted one where it's out of tune. The cursor's note has a frame.
- On a screen 390 pixels wide, everything fits at any font size from 16 to 32, with no sideways scrolling. Rows of buttons and counts wrap. A staff keeps its eight notes and a week its seven days, so the letters on the staff, and the names of months and weekdays, stop growing when they fill it.

### Saves

- Each tune has its own entry in the browser's local storage, under a key such as `progress/single-20270108`.
- An *older save* has every tune under the one key `progress`. It's left as it is, and a tune is read from there until it's next played. Its finishes don't count for a streak.
- An entry that can't be read costs only its own tune, which starts afresh with no notice. If that's a day's tune, the day no longer counts for a streak. The old text is kept, under `progress.unread/` and the tune's name once it's played again, or in the older save.
- A saved word that's unlisted or out of place isn't shown, and goes when the page next saves the sheet's words. A count of hints stops at 4,294,967,295.
- Releases with different words share one save, so an entry keeps every finish that has been a best, in order of merit. A page's best is the first of them that's a covering by its own words.
- So a best with a word that the page doesn't know isn't shown, and blocks no other. On a page that knows its words it's the best again, unless a later finish has beaten it. Either way, the day still counts for a streak if it did before.
- If no saved best can be shown, as in an older save, a finished sheet is the best's *stand-in*, with the hints and mark that it has. It's saved as a best before the page changes it.

### The words

- The list has about 16,000 words, made from a vocabulary that was written for this page and English's regular endings. It isn't a full dictionary, it has no names, and no dictionary has checked its spelling.
- vocabulary/pairs.txt has 127 pairs of spellings, with each ending written out. Words that are only sometimes spelled differently, such as METER, DISK and PRACTICE, aren't paired. Nor is PLOUGH, since PLOW has no notes.
- Melodies are written from vocabulary/favorites.txt, so changing that file changes every seed's tune. Adding to the other files can only lower a par, and a saved best is then measured against the lower one.
- New words, a new pair's among them, belong at the end of vocabulary/latecomers.txt, each with its endings written out. There they can't take a hint from an older word with the same notes.

## Limits

- There's no Undo. Start over, Erase and Backspace act at once, and are saved. So does Bring it back, which replaces an unfinished attempt.
- Hints and "the best you can do" leave the words where they are. A later word that moves them may do better: on Single no. 1, with FEW on note 8 and GLAD on note 3, the line says 7 words, and it can be finished in 5.
- The singer guesses pronunciation from spelling, and often gets it wrong.
- What can't be saved while storage is full lasts until a reload, or until another tab saves that tune. The notice that storage is full comes only once, so a later finish and its streak day can be lost unannounced.
- A browser has no lock on its storage, so if two tabs save the same tune within a few milliseconds, one save may be lost.
- A tab from an earlier release, one that refuses CHILD, can still lose a best, and so can a rollback to one. When it saves a tune, it keeps only the top best, and only if it knows its words. Reload such a tab before playing in it.
- A tab from a release with no gig book, or a rollback to one, sees only the older save. It can't harm a tune that has been played since, but its Start over still loses the finish of one that hasn't.
- A stand-in for a hidden best is kept only if it's changed on a page where it stands in. A page that shows the real best doesn't keep it.
- An entry that's been edited by hand to have only `runners_up`, with no `best` and no words, has no row in the gig book's list.

## The checks in detail

The proofs say that an answer is right, and not that the page never crashes or hangs. They hold for any list of words. Each is about one list, unless it names a page with other words.

| What's proved | Where |
|-|-|
| A word's notes are just its letters from A to G, in order. It's cut into a piece for each note with no letter lost, and a hint hides just the thumps that haven't been made out. | words.stet, muffling.stet |
| While the door is shut, the tune's music has its notes in order. An accepted word's has the word's notes, and a thump for each other letter. | audio/door.stet |
| Every melody that's written is covered by its par lyric, and no covering is shorter. | covering.stet, puzzle.stet |
| A word is accepted just when it's listed, its notes come in a row in the tune, and the lyric isn't finished. Any other leaves the sheet as it was. | entry.stet, round.stet |
| A word is placed by "Where a word goes", apart from ties, and the preview has that place and the words that will move. Making room never adds, drops or changes a word. Erasing takes just the word under one note. | landing.stet, entry.stet, preview.stet, sheet.stet |
| A covering's words finish an empty sheet in any order, if the player doesn't move the cursor between them. If each one's first note is clicked first, they give just that lyric on any sheet, though the page stops taking them if it's finished on the way. | proofs/entry.stet |
| The sheet's words are listed, sit under their own notes, and never overlap. It's finished just when every note has a word, and is then never under par. | sheet.stet, round.stet |
| "The best you can do" is the fewest words that finish with the player's where they are. Hints are drawn from the fewest that cover a gap. | hints.stet |
| The Songbook offers just the listed words that fit, and only the box's spelling if both do. | shelves.stet |
| The band respells a word just when the box's spelling is listed and plays the same notes, so the par lyric makes par either way. | dialect.stet, round.stet |
| Saved words load as they were, and no list of them can crash the loading. A hint can't overflow a count. | progress.stet |
| A finish becomes the best by the rule in "Your best", and nothing else changes a best once there is one. | deeds.stet |
| No play takes a best out of the save. On a *fuller* page, which knows at least this one's words, the best stays or is beaten. That's if it knows the saved sheet's words too, and the sheet wasn't edited by hand. | deeds.stet, bests.stet |
| Whatever the save holds, a best is a covering, and is measured against the true par. It loads as it was saved, and Bring it back gives just that lyric. | finish.stet, round.stet, gigs.stet |
| A tune is a day's by the rule in "Tunes". The day counts just when a finish of it is recorded with that date, and no play takes that back. The streak and the longest are whole runs of such days. | tune_names.stet, deeds.stet, streaks.stet |
| The gig book's list picks just the tunes that aren't a day's and have a saved top best or words, in order of their last recorded change. | gigs.stet |

The rest is only tested.

- game.tests plays the page against a plain model. Other tests cover each control, the cursor, the focus, which gap a hint is about, ", answer seen" and each message.
- landing.tests settles ties against a model that tries every arrangement.
- deeds.tests plays two tabs over two days against a model, to check which moves and dates are recorded, and that only a finish gives a first best. Other tests cover stand-ins, reloads, full storage, older saves and damaged text.
- bests.tests checks that a page which knows every word has the true best, and that a saved best gets no worse on one with fewer or other words.
- gig_book.tests checks the calendar, its marks, and the list's rows and order. tunes.tests checks which tune is today's, and Back and Forward.
- Tests pin 300 seeds' tunes and the first 15,835 words, and check the pairs and 900 common words. They also check that the band can finish writing any tune, and that each note has a word to itself, without which the page would panic.
- Tests check that the British spelling box is remembered, that hints follow it, and that it changes nothing else. Leaving out a spelling never empties a shelf of the Songbook, or hides a hint's word.
- The scripts in test/ check high contrast and large text. They also time typing on crowded epics, and the gig book with three years of days and a thousand epics.
- Tests measure each note's pitch and timing, the song and the WAV file. test/listen.mjs records what Chromium sends to its speakers.

## The code

    stet test --scripts # needs Chromium
    stet prove
    stet release        # writes the site to site/dist

The code is all in site/src.

- **The rules** are in the files named above, and round.stet ties them into the one value that the page plays on. layout.stet is the search that makes room. proofs/ has the longer proofs.
- **The state** is in game.stet, tunes.stet, player.stet and spelling_choice.stet. saves.stet keeps it in the browser, every change to a save goes through deeds.stet, and bests.stet ranks a tune's bests.
- **The views** start at app.stet. focus.stet decides where the focus goes, and says what a new button needs. scene/ draws the house and the band, and site/style.css names the paper's colors.
- **The sound** is made by plain functions in audio/, where only speaker.stet touches the browser.
- **The tests** are beside what they test. They share helpers.tests, page_helpers.tests and save_helpers.tests, and the scripts in test/ share test/support/. A spec function or a test's slow model may look like the code that it checks, as `Finish.beats` and `by_usual_rule` do. Keep them apart, so that one slip can't change both.

Of Stet's parts, the page uses the look, icons, dialog and toasts. It leaves out combobox, since suggesting words as you type would solve the puzzle, and tabs, since the buttons at the top make new tunes and don't switch between panels. The gig book leaves out data_table, since its list has one fixed order and each row is a single button. A table would also need every row's result at once, which takes seconds for a thousand tunes, where a loop with `row_height` judges only those in sight. The calendar is written by hand, since this copy of Stet has no date_picker.

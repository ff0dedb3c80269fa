# Reviews

## 8 January 2027, a second look (16088f0)

I found no new bug. The code is the same as in the review below, so its bug is still open. I looked where that review didn't.

### For the owner to decide

I saw each of these happen. None breaks a written rule.

- **Bring it back wipes out an attempt, with no Undo.** On Single no. 1, finish with FEW GLAD DEFROSTED BACON BULLFROG, start over, and type LIFEGUARD DEFROSTED BACON, which is one word short of par. Press Bring it back, and those three words are gone from the sheet and the save. The Limits name only Start over, Erase and Backspace.
- **After a click on Mute, the next word is lost and the sound comes back on.** The focus stays on the button, so the letters go nowhere, and the space after them presses it again. Play, Hint and the British spelling box all give the focus back to the field. Likewise, after Close in the gig book, that space opens it again.
- **Many everyday words are still refused.** README.md says that the list isn't a full dictionary. Among them are MORNINGS, BEGINNINGS, NATIONAL, ECONOMIC, DEVELOPMENT, DIFFICULTY, EMAILED, DYES and FRIDAY. CEDE was added, but CEDED is refused.
- **Large text pushes buttons off a phone's screen.** At 390 pixels, with the browser's font size at 24, Today, New epic, Hint and Erase are cut off. At 32, Today is wholly past the left edge.
- **In high contrast (forced colors, dark), the sheet doesn't show where a word ends,** and a word that's being typed looks like one that's placed, except at the cursor. The notes' stems and the clef are almost invisible.

### What I tried

Apart from the first, these were on the built site, in Chromium.

- The sound's samples, in a test that I didn't commit. All 15,835 words were sung. For 300 tunes, in all five styles, the song never clipped or fell silent, and every note through the door had the right pitch.
- Stop, Mute and Start over while an epic's song was being made, and Play and Stop 15 times in a row. Save the song, followed at once by Stop, Mute, Erase, Start over or another tune. Playing and saving with the worker's script missing.
- Today's tune and the calendar in nine locales and time zones, with Thai, Persian and Japanese calendars, a leap day and a day with no midnight. A change of time zone with the page open.
- 150 epics, each covered by one-note and two-note words in a random order. All finished with just those words, and the slowest of the 2,705 words took 170 ms.
- Back and Forward with the Songbook, the gig book or the par lyric open. Another tab finishing the tune under an open Songbook, and a frozen tab waking up. The challenge's text and its link.
- Tab, Shift+Tab and the wheel through a gig book of 150 tunes, at three window sizes and with large text. Held keys, the field's undo, a paste of several lines, and double taps on a touch screen.
- Twenty kinds of edited save, such as huge numbers, deep nesting and odd keys. Memory over 120 epics in one tab, which grew by under 3 MB of heap.

I checked that every button, field and dialog has a name for a screen reader, but used none. Nobody has yet listened to the sound or tried another browser.

## 8 January 2027, after British spelling (32d41e6)

One bug, and it needs a tab that's left open from the release before. I found none with every tab on this release.

### Bug: a tab from before British spelling wipes out a best that has a new word

Input:

1. Open Jingle no. 279 on the release before (86ac4e8), and leave that tab open.
2. Serve this release at the same address. In a second tab, open the same tune, and type COLOURFUL FLEABAG. Press Start over. The page says "Your best: 2 words, right on par."
3. In the first tab, press Hint, or type BAG. Reload the second.

Right answer: the best is still there. README.md and the gig book's ticket both say "Nothing that's played afterwards, in this tab or another, makes a tune's best worse or loses it." The only older page that the Limits mention is the one from before the gig book.

What it did: the best is gone for good, from the page and from storage, with no notice and no copy under `progress.unread/`. If step 2 stops before Start over, typing CLIFF in the first tab loses the finished sheet and the best together. A first tab that's left alone does no harm. The older tab makes the write, so the tabs that are already open may be past helping, but the same is to be expected whenever words are added or a release is rolled back.

### For the owner to decide

README.md names these gaps. I saw each one happen.

- **A finish can be lost unannounced while storage is full.** The notice comes once. Dismiss it, finish today's tune, and the gig book shows par and a streak of 1, with no new notice. After a reload both are gone. An unsaved finish also vanishes from the screen if room is made and another tab presses Hint on that tune.
- **A damaged entry breaks a streak, with no notice.** With one character cut from today's entry, the finish was gone, and the streak and the longest both fell to 0.
- **Start over in the page from before the gig book** loses a finish that this page was showing.
- **The new words do lower a par.** On Epic no. 74801, DUNGAREES BASHFUL FEDERAL BASICALLY DELAYING FEDORA FAILURE DEMAND was "right on par", and now reads "1 over par", because of WARFARE. It's the only such tune among the first 100,000 of each length, and no day's tune of 2026 or 2027 is affected.
- **The Songbook can hide the spelling that covers more.** On Jingle no. 332, with the box clear, it lists DONUT (one note) and not DOUGHNUT (two).
- **With the box ticked, a hint can still be American:** LASAGNA on Jingle no. 17.
- **Only the 120 pairs are treated alike.** PLOW, PRACTICED and LICORICE are listed, but PLOUGH, PRACTISED and LIQUORICE are refused. On Jingle no. 36 the Songbook has both BURNED and BURNT. The ticket asked for none of these.
- **Erasing has no Undo.** On Single no. 1, click note 8 and type FEW GLAD. The line says that the best is 7 words with those in place, and Backspace takes GLAD at once.

### What I tried

All play was on the built site, in Chromium.

- 1,575 random moves on 35 tunes in two tabs, against a model of my own: words, hints, the Songbook, erasing, the box, Bring it back and reloads. The sheet, the save, the result, the best and "the best you can do" always agreed with it, as did the Songbook's whole list, and the box never changed a save.
- Par for 18,000 tunes, against a search of my own. I read the vocabulary, looked for pairs that were missed, and had the singer pronounce every word.
- The ticket's cases 1, 3 and 5, and the box changing in another tab while the Songbook is open.
- Accents, emoji, a no-break space, 20,000 letters, a phone keyboard's composed text, odd addresses, and double clicks on seven buttons at four window sizes.
- Full, blocked and cleared storage, Back to a page that the browser had cached, and a finish after midnight in Auckland. Two tabs saving at once lost no best in 20 tries.
- At 390 pixels, an epic played by hints alone and saved as a WAV file, and a gig book of 999 tunes.

I didn't listen to the sound, or try another browser or a screen reader.

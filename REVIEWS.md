# Reviews

The owner has answered the ten questions below. Six of them showed five faults, which are fixed.
README.md gives the other four as limits.

## 2027-01-09, at 8e60342

**No bug found.** Everything was tried on the built page, in Chromium, with no screen reader.

- Played 201 random tellings of random drills, at widths from 320 to 1,280 pixels, deciding again
  twice on most drills. Every season's count, purse, doubts, ledger and number of rebuilt wards matched
  a separate model. Some 7,000 papers read the same when looked back at. Nothing scrolled sideways.
- Opened 35 odd addresses, and followed links over played, unplayed and unreadable saves, in several
  tabs, and with Back and Forward. Copied a link with the clipboard allowed and refused.
- Tried double clicks, double taps, a held Enter, Tab in both directions, short windows, full and
  blocked storage, damaged saves, and a diagram with thirteen patches. A search found none with more.

### For the owner to decide

Each of these was seen. None breaks a stated rule, and the likeliest to hurt comes first.

1. **Should a tab say when its drill has been replaced?** Open `?drill=7`, and then `?drill=8` in a
   second tab before deciding anything. The first tab turns into drill 8 with no question or notice,
   and only its Chronicle names the drill. Someone who opens two friends' links at once can play the
   wrong one, and compare endings with the wrong friend.
2. **Should "New game" ask while you look back?** Finish one telling, look back at its season 3, and
   press the circular arrow. The page says "Season 3 of 10", but the drill and its telling go at once,
   and can't be got back. README.md allows this, though a link asks before it replaces the same game.
3. **Should a link stay in the address if its game can't be saved?** With storage blocked or full,
   open `?drill=7` on a first visit. The page plays drill 7 and warns that it couldn't save, but drops
   `drill` from the address, so a reload deals a random drill. Over an unreadable save, the link stays.
4. **Should "The Rear Guard" go by the count, as "The Wrong Door" does?** On drill 1782, endorse the
   Worm ten times. The story has the army "facing gallantly in several directions", beside a picture
   of all twelve towers aimed at the Farms, and "Most expected the Farms".
5. **Should a notice keep clear of the focus on a small screen?** At 390 by 800, open `?drill=x` over
   a finished game, and go up the Chronicle with Shift+Tab. Some buttons, such as "Decide again" for
   season 7, take the focus while wholly hidden behind the notice.
6. **Should the list of tellings turn back to the chosen one?** With 20 finished, decide season 10 of
   another, and turn the list to page 2. Go on to the Day, and press "Open the Chronicle". The entries
   are telling 21's, but the list still shows 11 to 20, with none chosen. Only a darker digit marks
   which page is open.

## 2027-01-09, a second review, at 0b404f5

**No bug found.** This one looked where the first didn't, on the built page in Chromium, with no
screen reader.

- Played 60 random games. Some 6,600 offers of an excuse, 3,000 theory pages and 4,000 cards on the
  Tests paper matched a separate model, and every line of each chart matched its seasons' counts.
- Made 4,000 random presses, and stopped 369 times to compare the page with one freshly opened at the
  same place. The text and every pixel of the canvases were the same.
- Measured the hum's volume through the stall, the Day, looking back and a new game. After 75 new games
  and a few idle minutes, the page used 7 MB of heap, and drew only the canvases that it showed.
- Tried a frozen tab, a page restored from the back-forward cache, storage cleared during play, one
  unreadable save after another, a frame, a link to `index.html`, and copying a link over plain HTTP.
- Tried every paper and three dialogs on twelve screens, from 320 by 256 to 3,440 by 1,300, with
  tablets and phones on their side, at two text sizes. Also tried dark mode and high contrast.

### For the owner to decide

Each of these was seen. None breaks a stated rule, and the likeliest to hurt comes first.

1. **Should a link wait while you finish your own game?** In season 10 of drill 1782, open `?drill=7`
   in a second tab, and leave its question unanswered. Finish your game in the first tab, and go back
   to the second. The question has gone with no notice, and so has `drill` from the address. That tab
   shows your own ending, and its "Play again" deals a random drill, which you could take for your
   friend's. README.md allows this.
2. **Should "New game" appear just where "Back to the present" was?** At 1,280 by 800, finish one
   telling and look back at its season 3. Click the right end of "Back to the present", and click
   there again 0.6 seconds later. The second click lands on "New game", and the drill and its telling
   go unasked, for good. Two taps do the same at 1,024 by 768. A true double click is safe. Asking only
   during a look back, as the first review's question 2 suggests, wouldn't prevent this.
3. **Should a phone's layout allow for large text?** At 360 by 640, with the browser's font size at 24,
   look back at any season. The banner's arrows cover the telling's name, and its season is cut off.
   The Tests paper also scrolls sideways by 10 pixels. Neither happens at the usual size of 16.
4. **Should the chart's lines be told apart by more than color?** In high contrast (forced colors), the
   lines keep their colors but their labels all turn white, so nothing says which wrong answer is
   which line. The count's bars vanish too. The numbers can still be read in the entries and the count.

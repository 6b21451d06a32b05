# Reviews

## 2027-01-09, at 8e60342

**No bug found.** Everything was tried on the built page, in Chromium, with no screen reader.

- Played 201 random tellings of random drills, at widths from 320 to 1,280 pixels, deciding again
  twice on most drills. Every season's count, purse, doubts, ledger and number of rebuilt wards matched
  a separate model. Some 7,000 papers read the same when looked back at. Nothing scrolled sideways.
- Opened 35 odd addresses, and followed links over played, unplayed and unreadable saves, in several
  tabs, and with Back and Forward. Copied a link with the clipboard allowed and refused.
- Tried double clicks, double taps, a held Enter, Tab in both directions, short windows, full and
  blocked storage, damaged saves, and a diagram with thirteen patches. A search found none with more.

### For the owner to decide

Each of these was seen. None breaks a stated rule, and the likeliest to hurt comes first.

1. **Should a tab say when its drill has been replaced?** Open `?drill=7`, and then `?drill=8` in a
   second tab before deciding anything. The first tab turns into drill 8 with no question or notice,
   and only its Chronicle names the drill. Someone who opens two friends' links at once can play the
   wrong one, and compare endings with the wrong friend.
2. **Should "New game" ask while you look back?** Finish one telling, look back at its season 3, and
   press the circular arrow. The page says "Season 3 of 10", but the drill and its telling go at once,
   and can't be got back. README.md allows this, though a link asks before it replaces the same game.
3. **Should a link stay in the address if its game can't be saved?** With storage blocked or full,
   open `?drill=7` on a first visit. The page plays drill 7 and warns that it couldn't save, but drops
   `drill` from the address, so a reload deals a random drill. Over an unreadable save, the link stays.
4. **Should "The Rear Guard" go by the count, as "The Wrong Door" does?** On drill 1782, endorse the
   Worm ten times. The story has the army "facing gallantly in several directions", beside a picture
   of all twelve towers aimed at the Farms, and "Most expected the Farms".
5. **Should a notice keep clear of the focus on a small screen?** At 390 by 800, open `?drill=x` over
   a finished game, and go up the Chronicle with Shift+Tab. Some buttons, such as "Decide again" for
   season 7, take the focus while wholly hidden behind the notice.
6. **Should the list of tellings turn back to the chosen one?** With 20 finished, decide season 10 of
   another, and turn the list to page 2. Go on to the Day, and press "Open the Chronicle". The entries
   are telling 21's, but the list still shows 11 to 20, with none chosen. Only a darker digit marks
   which page is open.

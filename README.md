# The Noise in the Ceiling

A short game in a web page. You lead an academy beneath a moon's ice, whose people know that the
world has a solid roof and nothing beyond it. Then the roof begins to hum. You can see the drill,
and they can't.

In each of ten seasons an observation arrives, and you do one thing: **endorse** one of five
theories, **attach an excuse** to one, or **pay for a test**. Scholars then defend, defect and publish
insults, diagrams of the universe sprout additions, and the city rebuilds for what it has been told.
There are thirteen endings, which depend on what most people expect, where they expect it, and how
they mean to hail it. Each game has a new drill, and is saved in the browser as you go.

A *telling* is one play of a drill. The **Chronicle** has an entry for each of its decided seasons,
which you can look back at. Once a telling has reached its Day, you can decide any season again.

The Chronicle also names the drill by its seed, and copies a link to it, which ends in `?drill=1782`
or the like. Whoever follows the link plays that drill from season 1, as an ordinary game. A drill's
number is written in digits alone, and is from 0 to 4294967295. Any other value gets a notice.

It's written in Stet, whose pages are experimental. It has only been tried in Chromium.

    stet run --watch     # serves it at http://127.0.0.1:8080, and needs Node 22.15 or later
    stet prove           # proves the claims
    stet test --scripts  # runs the tests, some of them in Chromium, and five in Python
    stet release         # writes the site to site/dist

## The rules that it keeps

The proofs are nearly all about the code in site/src/rules, and about calls that return. They take the
tables of claims, excuses, weights, prices and the drill's answers as given. No rule relies on a check
at run time. These gaps apply to every rule below, and are only tested:
- **The page:** what it shows and draws, which step each button takes, double clicks, the keyboard
  and the phone layout.
- **The browser's storage,** and other tabs.
- **The replay.** A save holds a seed and decisions, and the game on the screen is worked out from
  them. Each step of a game is proved, but not that the replay takes just the steps that were saved.
- **Later releases.** That a save or a link gives the same drill after an update is tested for just
  a few seeds.

Below, *starting again* means "New game", "Play again" or following a link to another drill. A season's
*minutes* are the record that its gazette is written from.

**A theory's predictions follow from its listed claims and patches.**
- Proved: a theory is its school's claims and then its patches, in the order that they were attached.
  Each prediction comes from the last of those that speaks on the question, and a theory is silent
  only if none does. A new patch changes no other theory. What a theory expects of the Day is what
  it predicts.
- Proved: a consequence that no fact contradicts counts as overruled exactly when the theory no longer
  predicts it. The excuses on offer are just those that could be attached, and a theory has nothing to
  excuse exactly when it predicts every fact. One that predicts what the ear trumpets or the signals
  found expects the right place, or the right signal.
- Only tested: that the page shows all this, with a theory's ideas in that order and the excuses for
  the latest facts first, and that the gazette lists only those of an excuse's predictions that still
  stand after the debate.

**Every conflict with an observation stays visible.**
- Proved: each season's news is recorded, and so is each test's result. A fact is marked against a
  theory exactly when it contradicts one of its claims or patches. A patch may turn that mark from
  "conflict" to "excused", but it stays for the rest of the telling. The wrong answers listed with it
  are just those that the theory has given. Within a telling, no fact, patch or pamphlet is ever
  withdrawn.
- Only tested: that the ledger, the Tests paper, the theory's page and its diagram show those marks.
  All four are read back for all five theories, in one game that has all sixteen facts. That ledger
  is measured at widths from 320 to 1,280 pixels, where no mark is cut off or broken across lines.

**Scholars change sides by weighing unexplained facts, patches and their own published words.**
- Proved: a scholar's doubt about a theory counts every recorded fact that it gets wrong twice, and
  every one that it's silent on once. It adds the theory's patches, and the scholar's own pamphlets
  that they'd have to take back, and multiplies each of the three by how much that scholar minds it.
  Nobody else's pamphlet counts.
- Proved: a scholar moves only by reconsidering. They then take a theory that they doubt least, and
  stay put in a tie. Once a season is decided, all seven hold a theory that they doubt least, and the
  minutes name just those who moved. Scholars add at most one patch a season, to a theory of their
  own that isn't the endorsed one.
- Only tested, against a plain model: whether a scholar patches, who does and with what, which of
  two equal rivals a scholar joins, who insults whom, and that a debate prints nothing else.
- Only tested: that the Scholars paper shows all their doubts, at widths from 320 to 1,280 pixels.

**The drill's true progress never depends on what anyone believes.**
- Proved: the seed settles the drill, nothing in a game changes it, and only starting again changes a
  save's seed. Two games with one drill have the same depth and the same news in the same season. No
  decision moves the drill or the calendar, and the probe is through after the tenth season. Every
  recorded fact is true of the drill.
- Only tested: the depth of each season, that the picture shows the drill there and keeps nothing of
  an earlier game, and that a first game is saved as it opens, so that a reload keeps its drill.

**The ending depends on what everyone expects.**
- Proved: an answer is agreed exactly when ten or more of the twelve wards and seven scholars give it.
  Each of the thirteen endings is settled by which thing is agreed, if any, and by whether the right
  place and the right signal are. The best one comes exactly when all three are right.
- Proved: the number for a place is that of all the wards and scholars who expect it, whatever they
  expect to come. In "The Wrong Door", the right place has at most nine.
- Proved: the words for where the army of "The Rear Guard" faces name a place exactly when ten or more
  expect it, and are otherwise "in several directions".
- Only tested: the numbers in the count on the page, that "The Wrong Door" gives the same one for its
  place, and that "The Rear Guard" has those words in its story. The other stories say "everyone" or
  "the whole city" whatever the count.
- Only tested: that the best ending can be won against each of the 5,184 drills, that every seed gives
  one of those, that all thirteen endings can be reached against one of them, and that the page tells
  them. The test's player knows the drill and can try again, so a win needn't be easy to find.

**The gazette reports just what the city builds.** Each season, one ward rebuilds for the theory with
the most scholars, then one for the endorsed theory, and then another for it after an endorsement.
Each job takes the next ward on the builders' round that expects something else and hasn't been
rebuilt that season. If there's none, the job is dropped and isn't reported, and the builders keep
their place. The gazette says that a ward builds something only if its kind of building has changed.
It reports the others afterward, with the place or signal that they've taken up, or given up for none.
- Proved: a season's minutes have just those jobs, in that order, and one is dropped only if there's
  no such ward. Each is on a different ward, which expected something else when the season began, and
  then expects what that job's theory does. No other ward changes. Given one job, the builders take
  the next such ward from where they stand.
- Proved: a job is minuted as a new building exactly when its ward expects something else to come.
  For any other, the minutes say truly whether its place and its signal were kept, taken up or
  given up.
- Only tested: that they carry their place from one job and season to the next, that the gazette's
  words report each of those wards once and as minuted, and that the picture and the count show the
  wards.

**A decision does what it says.**
- Proved: a season takes one decision, which can always be an endorsement. An excuse has to be new
  to its theory, and explain a fact that the theory doesn't. A test has to be affordable, and its
  answer not yet known. Nothing else is refused, and a refused decision changes nothing.
- Proved: an endorsement makes its theory the endorsed one, and is signed by that theory's followers.
  An excuse is attached. A test costs its price, and records its result. Each new season pays 1 pearl,
  or 3 if the endorsed theory foresaw its news.
- Proved: a save adds each accepted decision, and no other. It drops them only when you start again,
  or when deciding again discards an unfinished telling. An ending is found just by going on to the
  Day with it, and no step of play loses one.
- Only tested: the notice of an unreadable save, the contrast of the buttons and the depth label, and
  that a diagram's letters are clear and of one size, with up to thirteen patches. The sound's switch
  is tested, but not what it sounds like.

**A season that you look back at or decide again is exactly as you played it.**
- Proved: each decision adds one entry, which is the whole game just after that decision, and leaves
  the earlier ones alone. A finished telling's last entry is its Day. Looking gives the entry that
  was asked for, and steps only within its telling.
- Proved: deciding again opens that season, undecided, on the same drill and just as it opened
  before. The new telling has the entries before that one, and no others.
- Only tested: that the page shows that game and allows no decision in it. The count, the purse, the
  bulletin and five papers are read back for all eleven entries of one telling. The picture, the
  entries' words, the chart, its marks and the banner are tested in a few games.

**Looking never changes the save, and deciding again loses nothing that's finished.**
- Proved: a telling is listed just by going on to its Day, last, unless its ten decisions are there
  already. Only starting again changes, renumbers or drops a finished telling, and it drops them all.
  Deciding again keeps the endings found, and does nothing until a telling has been finished. The
  season given as the first to differ between two tellings is the first.
- Checked by the compiler: the code that looks back, moves between entries, returns to the present
  and chooses a telling never touches the browser's storage.
- Only tested: the question before an unfinished telling is discarded, and a save with 20,000 tellings.

**A finished telling is lost only after a yes to a question that counted it, or by "Play again" when
it's the only one.** "New game" always asks.
- Proved: the page never starts again over a finished telling without a yes, unless it has just found
  the present telling to be on its Day, with no other finished.
- Checked by the compiler: only the panel that tells the ending, which has "Play again", makes that
  exception.
- Only tested: that the question gives the number that would go, and that no yes or "Play again"
  applies to a game that another tab has changed since.

**Two players who follow one link and decide alike get the same game, and copying it changes nothing.**
- Proved: starting again with a seed opens season 1 of its drill, with no finished telling. Any two
  saves that do so, and then make the same decisions and go on at the same points, have the same
  game at every step. The ending is worked out from that game alone.
- Proved: a value names a drill exactly when it's digits alone and at most 4294967295, and then names
  that number. After the address that it's given, a link has just `?drill=` and its seed's number.
- Checked by the compiler: the code that copies a link never touches the browser's storage.
- Only tested: that a first visit by a link gets that same game, since the proof covers only starting
  again. So are reading and tidying the address, the notice of a bad link, the address and seed that
  a link is made from, and the clipboard and its refusal.

**A link replaces a played game only after a yes, and once it has asked, it waits for the answer.** An
unplayed game gives way unasked as the link opens, in every open tab. After a step in another tab, a
waiting link stays in the address and asks afresh, even about an unplayed game. It goes unanswered only
if its drill is now the one being played.
- Proved: a game counts as unplayed exactly when it has no decided season and no finished telling.
  The step that "Follow the link" takes is never taken without a yes.
- Only tested: that the page asks about every played game, and never replaces one unasked. The waiting
  is tested against a plain model, with three tabs that take turns in a drawn order.

**A tab says when another has changed its drill,** by a link, "New game" or "Play again". Its notice
names the drill, and goes when it's dismissed or at the next step in any tab. A later change replaces it,
and the tab that made the change has none.
- Only tested, against the same model of three tabs.

**Large text fits.** At font sizes from 16 to 24 and widths from 360 to 1,280 pixels, the banner shows
all its words and buttons, with none overlapping, and no paper scrolls sideways.
- Only tested: four games at font sizes 16, 20 and 24, on both sides of each width where the layout
  changes, in the one typeface that the testing machine gives the page.

**Every existing save opens, and plays as before.**
- Only tested: that one opens on the same game, even with decisions that today's rules refuse, and
  is telling 1 just if it has reached its Day. Opening it writes nothing.

## What was decided

The brief and the tickets leave these open.
- A tie for the most scholars goes to the endorsed theory, and then to the one that's listed first.
- A conflict counts as two unexplained facts, and a silence as one.
- An endorsement sways the city directly. It reaches scholars only through their own words, since
  the theory's followers sign it.
- You may patch any theory, even a rival that you'd like to make ugly. Scholars patch their own too,
  but never the endorsed one.
- A ward keeps the expectation that it was built for, while a scholar's follows their theory. A ward
  expects "something else" even if only the place or the signal differs.
- The endings found are those that were played to, and reopening a game neither adds nor removes one.
- A finished game is replayed under today's rules. If it reopens on another ending, that ending is
  shown, and isn't added to those found.
- Drills may differ in difficulty, so long as each can be won. That's only shown for a player who
  knows the drill.
- A theory can use each excuse once. A conflict that's open for good is a reason to abandon it.
- A press in a tab that has missed another tab's play does nothing but bring it up to date. If the
  drill has changed meanwhile, it says so then, even if steps have been taken since.
- A save that can't be read gives a new game, and a notice that stays until it's dismissed or the
  player takes a step, in any tab. Nothing is written until that step, which moves the old text to
  `ceiling.unread`.
- On a phone, the ledger has a card for each fact and the Scholars paper one for each scholar. The
  city stays at the top of the screen while the gazette is open.
- A telling is unfinished until you go on to its Day, even with all ten seasons decided, and has no
  number until then. One that repeats a listed telling's ten decisions takes that one's number.
- "Play again" asks first if two or more tellings are listed as finished. A question that would lose no
  finished telling doesn't mention them.
- While you look back, "New game" goes by the present, and a past Day has no "Play again".
- Any step, in any tab, chooses the present telling again. Deciding again also opens the endorsed
  theory. A step in another tab withdraws the open question of "Decide again", "New game" or "Play again".
- The tellings are listed ten to a page. Only the browser's storage limits their number, to about
  20,000. The unfinished one also says where it differs from telling 1, once it does.
- The chart leaves out an answer that nobody ever gave, unless it's marked as the right one.
- A browser has one game, so following a link is a way of starting again, and keeps the endings found.
  If any season has been decided or any telling finished, it asks first, and writes nothing until a
  yes.
- A reload opens a waiting link anew, so a game that's unplayed by then gives way to it.
- A link to the drill that's already being played leaves that game as it is, so that the link can be
  used to come back to it.
- A link is followed once. `drill` then leaves the address, so that a reload can't undo "Play again"
  or repeat a question. A bad link leaves it when its notice goes.
- Over a save that can't be read, a link gives its drill with that save's notice. Nothing is written
  until the first step, and the link stays in the address until then. If that step is another tab's,
  on another drill, the link asks.
- A drill's number may have leading zeros. If an address has `drill` twice, the first counts.

## Limits

- When the browser's storage is full or blocked, a link isn't kept for a reload.
- On a phone, a notice can hide the control that has the focus.
- The list of tellings stays on the page that you turned to, even if the chosen telling is on another.
- High contrast loses the chart's key and the count's bars.
- The page uses the device's own typefaces. In one as wide as DejaVu Serif, the ledger and the scholars'
  table scroll sideways in a window that's only just wide enough to have the picture beside them.

## The code

| In site/src | |
|-|-|
| rules/ | The game, with no vars or views. Start with game.stet, and see ideas.stet for every claim and excuse. telling.stet replays the past. |
| words/ | The reports, pamphlets, endings and the Chronicle's entries. |
| draw/ | The two canvases: the moon in cross-section, and the diagrams of the universe. |
| views/ | The page, with a style sheet and tests beside most views. |
| state.stet | The saved game, which is a seed and each telling's decisions, the entry that's being looked at, and the link that the page was opened by. |

The page uses Stet's look, icons, tabs, dialogs, tooltips, data table and pagination. It leaves out toasts, since
each season's report has to stay until it has been read. The notices of an unreadable save, a
bad link and another tab's drill aren't toasts either, since one that stays would lie over the dialogs that the player needs.
"Link copied" is beside its button, where a later refusal has to replace it. The tables have
no search or filter, which could hide a conflict. The tellings aren't a data table, since they're a
choice of one, which radio buttons give with the arrow keys. The Chronicle's chart is drawn by hand
in SVG, since Stet has no part for charts.

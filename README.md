# The Noise in the Ceiling

This is a short game in a web page. You lead an academy beneath a moon's ice, whose people know that
the world has a solid roof and nothing beyond it. Then the roof begins to hum. You can see the drill
that's coming through, and they can't. How it ends depends on what you have led them to expect.

## Start a game

You need Stet, and Node 22.15 or later. Run this in the project's folder:

    stet run

Then open http://127.0.0.1:8080/?drill=1782. The page says "The Roof is humming". Choose "The Worm"
among the five theories, and press "Endorse the Worm". The gazette's headline is now "The Academy backs
the Worm", and its last line is "Heeding the Worm, 2 wards build harpoon towers." Under the picture,
the count has "nothing 12" and "a beast 3". Press "Next season" to go on.

Without `?drill=1782`, your first game gets a drill at random. The game is saved in the browser as you
play, and "New game", the circular arrow, starts another.

## How to play

In each of ten seasons an observation arrives, and you make one decision. You can **endorse** a theory,
**attach an excuse** (a *patch*) to one, or **pay for a test** in pearls. Scholars then defend, defect and
publish insults, diagrams of the universe sprout additions, and the city rebuilds for what it has been told.

After the tenth season comes *the Day*, when the probe is through. The city's twelve wards and seven
scholars each have a voice on what will come, where it will come, and how it should be hailed. It takes ten
voices to agree on an answer. There are thirteen endings, and the best needs all three answers to be right.

One play of a drill is a *telling*. The **Chronicle** has an entry for each of its decided seasons, which
you can look back at. Once a telling has reached its Day, you can decide any season again. The Chronicle
also copies a link to your drill, so that a friend can play the same one from season 1.

## What's proved, in short

Stet's prover has shown that these hold in every game:
- A theory's predictions follow from its claims and patches, and no conflict with a fact is ever erased.
- Scholars change sides only by weighing unexplained facts, patches and their own published words.
- The drill's progress never depends on what anyone believes.
- The ending follows from what ten or more of the nineteen voices expect.
- A season that you look back at or decide again is just as you played it.
- Starting again loses a finished telling only after a yes, or from beside its ending if it's the only one.
- Two players who start on one drill and take the same steps get the same game.

What the page shows and draws is only tested. So are its buttons, the keyboard, the phone layout, the
browser's storage and other tabs. It's also only tested that every drill can be won, and that a save or a
link gives the same drill after an update. [The rules in detail](#the-rules-in-detail) draws the exact line.

## Limits

- Stet's pages are experimental, and this one has only been tried in Chromium.
- When the browser's storage is full or blocked, a link isn't kept for a reload.
- On a phone, a notice can hide the control that has the focus.
- The list of tellings stays on the page that you turned to, even if the chosen telling is on another.
- High contrast loses the chart's key and the count's bars.
- At 360 pixels and font size 24, the count's bars shrink to slivers, though its numbers can be read.
- The page uses the device's own typefaces. In one as wide as DejaVu Serif, Theories can scroll sideways at
  360 pixels and font size 24. So can the ledger and the scholars' table, in a window that's only just wide
  enough to have the picture beside them.

## The rules in detail

Each subject gives its rules, including those that the brief left open, and then what's proved and what's
only tested. A *step* is a decision, going on, deciding again or starting again. *Starting again* is "New
game", "Play again" or following a link to another drill.

The proofs are nearly all about the code in site/src/rules, and about calls that return. They take the
tables of claims, excuses, weights, prices and the drill's answers as given. No rule relies on a check at
run time. The game on the screen is replayed from a saved seed and decisions. Each step of a game is
proved, but it's only tested that the replay takes just the steps that were saved.

### Decisions

You may patch any theory, even a rival that you'd like to make ugly. An endorsement sways the city
directly, but it reaches scholars only through their own words, since the theory's followers sign it.
- It's proved that a season takes one decision, which can always be an endorsement. An excuse has to be new
  to its theory, and explain a fact that the theory doesn't. A test has to be affordable, and its answer
  not yet known. Nothing else is refused, and a refused decision changes nothing.
- It's proved that an endorsed theory gets the seal and its followers' signatures, that an excuse is
  attached, and that a test costs its price and records its result. Each new season pays 1 pearl, or 3 if
  the endorsed theory foresaw its news.
- It's only tested that a double click makes one decision.

### Theories and conflicts

A theory's predictions follow from its listed claims and patches, and every conflict with an observation
stays visible. Since a theory can use each excuse only once, a conflict may stay open for good.
- It's proved that a theory is its school's claims and then its patches, in the order that they were
  attached. Each prediction comes from the last of those that speaks on the question, and a theory is
  silent only if none does. A new patch changes no other theory. What a theory expects of the Day is what
  it predicts, and one that predicts what the ear trumpets or the signals found expects the right place,
  or the right signal.
- It's proved that each season's news is recorded, and that a fact is marked against a theory exactly when
  it contradicts one of its claims or patches. A patch may turn that mark from "conflict" to "excused", but
  it stays for the rest of the telling. The wrong answers listed with it are just those that the theory has
  given. Within a telling, no fact, patch or pamphlet is ever withdrawn.
- It's proved that a consequence that no fact contradicts counts as overruled exactly when the theory no
  longer predicts it. The excuses on offer are just those that could be attached, and a theory has nothing
  to excuse exactly when it predicts every fact.
- It's only tested that the page shows a theory's ideas in order and the excuses for the latest facts
  first, and that the gazette lists only those of an excuse's predictions that still stand after the
  debate. The marks in the ledger, the Tests paper, the theory's page and its diagram are read back for all
  five theories, in one game that has all sixteen facts.

### Scholars

Scholars change sides by weighing unexplained facts, patches and their own published words.
- It's proved that a scholar's doubt about a theory counts every recorded fact that it gets wrong twice,
  and every one that it's silent on once. It adds the theory's patches, and the scholar's own pamphlets
  that they'd have to take back, and multiplies each of the three by how much that scholar minds it. Nobody
  else's pamphlet counts.
- It's proved that a scholar moves only by reconsidering. They then take a theory that they doubt least,
  and stay put in a tie. Once a season is decided, all seven hold a theory that they doubt least, and its
  *minutes*, from which the gazette is written, name just those who moved. Scholars add at most one patch a
  season, to a theory of their own that isn't the endorsed one.
- The rest of a debate is only tested, against a plain model. That covers whether a scholar patches, who does
  and with what, which of two equal rivals a scholar joins, who insults whom, and that nothing else is printed.

### The city and the gazette

Each season, one ward rebuilds for the theory with the most scholars, then one for the endorsed theory, and
then another for it after an endorsement. A tie for the most scholars goes to the endorsed theory, and then
to the one that's listed first. Each job takes the next ward on the builders' round that hasn't been rebuilt
that season and expects something else, even if only the place or the signal differs. If there's none, the
job is dropped and isn't reported, and the builders keep their place.

The gazette says that a ward builds something only if its kind of building has changed. It reports the
others afterward, with the place or signal that they've taken up, or given up for none.
- It's proved that a season's minutes have just those jobs, in that order, and that one is dropped only if
  there's no such ward. Each is on a different ward, which expected something else when the season began,
  and then expects what that job's theory does. No other ward changes. Given one job, the builders take the
  next such ward from where they stand.
- It's proved that a job is minuted as a new building exactly when its ward expects something else to come.
  For any other, the minutes say truly whether its place and its signal were kept, taken up or given up.
- It's only tested that the builders carry their place from one job and season to the next, that the
  gazette's words report each of those wards once and as minuted, and that the picture shows the wards.

### The drill

The drill's true progress never depends on what anyone believes. Drills may differ in difficulty, so long
as each can be won.
- It's proved that a number, the *seed*, settles the drill, that nothing in a game changes it, and that only
  starting again changes a save's seed. Two games with one drill have the same depth and the same news in
  the same season. No decision moves the drill or the calendar, and the probe is through after the tenth
  season. Every recorded fact is true of the drill.
- The depth of each season is only tested, and so is that the picture shows the drill there and keeps
  nothing of an earlier game.
- It's only tested that the best ending can be won against each of the 5,184 drills, and that every seed
  gives one of those. The test's player knows the drill and can try again, so a win needn't be easy to find.
  That a seed gives the same drill after an update is tested for just a few seeds.

### The count and the endings

A ward keeps the expectation that it was built for, while a scholar's follows their theory. Most stories
say "everyone" or "the whole city" whatever the count, but two of them go by it.
- It's proved that the number for an answer is that of all the wards and scholars who give it, whatever
  they say to the other two questions, and that it's agreed exactly when ten or more do. Each ending is
  settled by which thing is agreed, if any, and by whether the right place and the right signal are. The
  best one comes exactly when all three are right.
- It's proved that in "The Wrong Door" the right place has at most nine. The words for where the army of
  "The Rear Guard" faces name a place exactly when ten or more expect it, and are otherwise "in several
  directions".
- It's proved that an ending is found just by going on to the Day with it, and that no step loses one.
- It's only tested that the page shows those numbers and words, that all thirteen endings can be reached
  against one drill, and that the page tells them.

### Looking back and deciding again

A telling is unfinished until you go on to its Day, even with all ten seasons decided, and has no number
until then. One that repeats a listed telling's ten decisions takes that one's number. The tellings are
listed ten to a page, and only the browser's storage limits their number, to about 20,000. Each says where
it differs from telling 1, once it does. The chart leaves out an answer that nobody ever gave, unless it's
marked as the right one.

Looking never changes the save, and any step, in any tab, chooses the present telling again. Deciding again
asks before it discards an unfinished telling, and opens the endorsed theory.
- It's proved that each decision adds one entry, which is the whole game just after that decision, and
  leaves the earlier ones alone. A finished telling's last entry is its Day. Looking gives the entry that
  was asked for, and moves only within its telling.
- It's proved that deciding again opens that season, undecided, on the same drill and just as it opened
  before. The new telling has the entries before that one, and no others. Deciding again keeps the endings
  found, and does nothing until a telling has been finished.
- It's proved that a telling is listed just by going on to its Day, last, unless its ten decisions are there
  already. Only starting again changes, renumbers or drops a finished telling, and it drops them all. The
  season given as the first to differ between two tellings is the first.
- The compiler checks that the code that looks back, moves between entries, returns to the present and
  chooses a telling never touches the browser's storage.
- It's only tested that the page shows the past game and allows no decision in it. The count, the purse, the
  bulletin and five papers are read back for all eleven entries of one telling. The picture, the entries'
  words, the chart, the banner and the question are tested in a few games, and one save has 20,000 tellings.

### Starting again

A browser has one game. Starting again replaces it, and keeps only the endings found. "New game" always
asks, and goes by the present even while you look back. "Play again" is only on the present Day, and asks if
two or more tellings are finished. A question counts the finished tellings that would go, and doesn't
mention them if none would.
- It's proved that the page never starts again over a finished telling without a yes, unless it has just
  found the present telling to be on its Day, with no other finished.
- The compiler checks that only the panel that tells the ending, which has "Play again", makes that exception.
- It's only tested that the question gives the right number.

### Links

A link ends in `?drill=` and the drill's seed, which the Chronicle also shows. If an address has `drill`
twice, the first counts. A value that names no drill gets a notice, until that's dismissed or any tab takes
a step.

A link to the drill that's being played comes back to that game. A link to another replaces an unplayed
game at once, in every open tab. Over a played game it asks, and writes nothing until a yes. While it waits,
it asks afresh after each step in another tab, even about an unplayed game, and goes unanswered only if its
drill is now the one being played. A reload opens a waiting link anew, so a game that's unplayed by then
gives way to it. Once a link has been dealt with, `drill` leaves the address, so that a reload can't undo
"Play again" or repeat a question.
- It's proved that a value names a drill exactly when it's digits alone and at most 4294967295, and then
  names that number, leading zeros or not. After the address that it's given, a link has just `?drill=` and
  its seed's number.
- It's proved that starting again with a seed opens season 1 of its drill, with no finished telling. Any two
  saves that do so, and then take the same steps, have the same game after each. The ending is worked out
  from that game alone.
- It's proved that a game counts as unplayed exactly when it has no decided season and no finished telling.
  The step that "Follow the link" takes is never taken without a yes.
- The compiler checks that the code that copies a link never touches the browser's storage.
- It's only tested that a first visit by a link gets that same game, and that the page asks about every
  played game. Tests alone also cover reading and tidying the address, the notice, the address and seed that a
  link is made from, and the clipboard and its refusal. The waiting is tested against a plain model, with
  three tabs that take turns in a drawn order.

### The save

A first game is saved as it opens, so that a reload keeps its drill. A save from any earlier release opens,
even with decisions that today's rules refuse, and opening it writes nothing. One from before the Chronicle
is telling 1 just if it has reached its Day. A finished game is replayed under today's rules, so it may
reopen on another ending. That ending is shown, but reopening neither adds to nor removes from those found.

A save that can't be read gives a new game, on the link's drill if there's a link, and a notice that stays
until it's dismissed or any tab takes a step. Nothing is written until that step, which moves the old text
to `ceiling.unread`. A link stays in the address until then, and asks if the step is another tab's, on
another drill.
- It's proved that a save adds each accepted decision, and no other. It drops them only when you start
  again, or when deciding again discards an unfinished telling.
- The rest of this section is only tested.

### Several tabs

A step in one tab withdraws another's open question about "Decide again", "New game" or "Play again". A press
in a tab that has missed another's play, even a yes, does nothing but bring it up to date.

A tab says when another has started a different drill. Its notice names the drill, and goes when it's
dismissed or at the next step in any tab. A later change replaces it, and the tab that made the change has
none. A frozen tab shows the notice as it catches up, even if steps have been taken since.
- All of this is only tested. The notice is compared with the same model of three tabs as the waiting link.

### The screen and the sound

On a phone, the ledger has a card for each fact and the Scholars paper has one for each scholar. The city
stays at the top of the screen while the gazette is open. At font sizes from 16 to 24 and widths from 360 to
1,280 pixels, the banner of a look back shows all its words and buttons, with none overlapping, and no paper
scrolls sideways.
- All of this is only tested. Four games are measured at font sizes 16, 20 and 24, on both sides of each
  width where the layout changes, in the one typeface that the testing machine gives the page.
- From 320 to 1,280 pixels, tests check that the Scholars paper shows every doubt, and that no mark in the
  ledger is cut off or broken across lines.
- Tests also measure the contrast of the buttons and the depth label, and check that a diagram's letters are
  clear and of one size, with up to thirteen patches. The sound's switch is tested, but not what it sounds like.

## Working on the code

    stet run --watch     # serves the page, and rebuilds it at each change
    stet prove           # proves the claims
    stet test --scripts  # runs the tests, many of them in Chromium, and the five Python scripts
    stet release         # writes the site to site/dist

| In site/src | What it holds |
|-|-|
| rules/ | The game, with no vars or views. Start with game.stet. ideas.stet has every claim and excuse, count.stet counts the voices, and telling.stet replays the past. |
| words/ | The reports, pamphlets, endings and the Chronicle's entries. |
| draw/ | The two canvases: the moon in cross-section, and the diagrams of the universe. |
| views/ | The page, with a style sheet and tests beside most views. |
| state.stet | The saved game, its steps, and what follows a step in this tab or another. |
| following.stet | What has become of the link that the page was opened by. |
| notices.stet | When to tell of an unreadable save, or of another tab's drill. |
| looking.stet | The telling that's chosen, and the entry that's being looked back at. |
| focus.stet | Where the focus and the window go after a step or a look back. |
| helpers.tests | The setup that the page's tests share. |

The scripts in test/ measure what a page test can't, and share the helpers in test/probing.js. Spec
functions and the tests' plain models have their own numbers on purpose, so don't merge them with the code
that they check.

The page uses Stet's look, icons, tabs, dialogs, tooltips, data table and pagination. It leaves out toasts,
since each season's report has to stay until it has been read, and a notice that stays would lie over the
dialogs that the player needs. "Link copied" is beside its button, where a later refusal has to replace it.
The tables have no search or filter, which could hide a conflict. The tellings aren't a data table, since
they're a choice of one, which radio buttons give with the arrow keys. The Chronicle's chart is drawn by hand
in SVG, since Stet has no part for charts.

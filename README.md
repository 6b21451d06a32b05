# The Noise in the Ceiling

A short game in a web page. You lead an academy beneath a moon's ice, whose people know that the
world has a solid roof and nothing beyond it. Then the roof begins to hum. You can see the drill,
and they can't.

In each of ten seasons an observation arrives, and you do one thing: **endorse** one of five
theories, **attach an excuse** to one, or **pay for a test**. Scholars then defend, defect and publish
insults, diagrams of the universe sprout additions, and the city rebuilds for what it has been told.
There are thirteen endings, which depend on what most people expect, where they expect it, and how
they mean to hail it. Each game has a new drill, and is saved in the browser as you go.

It's written in Stet, whose pages are experimental. It has only been tried in Chromium.

    stet run --watch    # serves it at http://127.0.0.1:8080, and needs Node 22.15 or later
    stet prove          # proves the claims
    stet test           # runs the tests, some of them in Chromium
    stet release        # writes the site to site/dist

## The rules that it keeps

The proofs are about the code in site/src/rules, and about calls that return. They say nothing of
what's drawn.

**A theory's predictions follow from its listed claims and patches.**
- Proved: a theory is its school's claims and then its patches. Each prediction comes from the last
  of those that speaks on the question, and a theory is silent only if none does.
- Only tested: which excuses are offered, that what a theory expects of the Day is what it predicts,
  and that the gazette lists only those of an excuse's predictions that still stand after the debate.

**Every conflict with an observation stays visible.**
- Proved: a fact is marked against a theory exactly when it contradicts one of its claims or patches.
  A patch may turn that mark from "conflict" to "excused", but it stays for the rest of the game. No
  fact, patch or pamphlet is ever withdrawn.
- Only tested: that the ledger, the theory's page and its diagram show those marks.

**Scholars change sides by weighing unexplained facts, patches and their own published words.**
- Proved: a scholar moves only by reconsidering. They then take a theory that they doubt least, and
  stay put in a tie. More conflicts, silences or patches always add to their doubt, as does a pamphlet
  of their own that they'd have to take back. Nobody else's pamphlet does.
- Only tested: the counting of a theory's conflicts and silences, the exact weights, and that every
  scholar reconsiders each season.

**The drill's true progress never depends on what anyone believes.**
- Proved: the seed settles the drill, and nothing in a game changes it. Two games with one drill have
  the same depth and the same news in the same season. No decision moves the drill or the calendar,
  and the probe is through after the tenth season. Every recorded fact is true of the drill.
- Only tested: that the picture shows it at that depth.

**The ending depends on what everyone expects.**
- Proved: an answer is agreed exactly when more than half of the voices give it. The best ending comes
  exactly when the agreed thing, place and signal are all right.
- Only tested: that the voices are the twelve wards and seven scholars, that the best ending can be
  won, and the choice among the others.

**The gazette reports just what the city builds.** Each season, one ward rebuilds for the theory with
the most scholars, then one for the endorsed theory, and then another for it after an endorsement.
Each job takes the next ward on the builders' round that expects something else and hasn't been
rebuilt that season. If there's none, the job is dropped and isn't reported, and the builders keep
their place.
- Proved: each job in a season's minutes is on a different ward, which expected something else when
  the season began, and then expects what that job's theory does. No other ward changes.
- Only tested: which jobs are done and which wards they take, that the gazette's words match the
  minutes, and that the picture and the count show the wards.

It's also proved that a refused decision changes nothing, and that a test costs its price and never
overdraws the purse. Saving, second tabs, double clicks and the phone layout are tested. The sound's
switch is tested, but not what it sounds like.

## What was decided

The brief leaves these open.
- A conflict counts as two unexplained facts, and a silence as one.
- An endorsement sways the city directly. It reaches scholars only through their own words, since
  the theory's followers sign it.
- You may patch any theory, even a rival that you'd like to make ugly. Scholars patch their own too,
  but never the endorsed one.
- A ward keeps the expectation that it was built for, while a scholar's follows their theory. A ward
  expects "something else" even if only the place or the signal differs.
- A saved game is replayed under today's rules, so a finished one may reopen on a different ending.
  The endings found are those that were played to, and reopening neither adds nor removes one.

## The code

| In site/src | |
|-|-|
| rules/ | The game, with no vars or views. Start with game.stet, and see ideas.stet for every claim and excuse. |
| words/ | The reports, pamphlets and endings. |
| draw/ | The two canvases: the moon in cross-section, and the diagrams of the universe. |
| views/ | The page, with a style sheet and tests beside most views. |
| state.stet | The saved game, which is a seed and a list of decisions. |

The page uses Stet's look, icons, tabs, dialogs, tooltips and data table. It leaves out toasts, since
each season's report has to stay until it has been read. The tables have no search or filter, which
could hide a conflict.

# Ever Higher Leaps

A daily word game for people who find word ladders too tame. A frog leaps from word to word. The first leap is one edit, the second is two, and so on, and the last and highest has to land back on the word that it started from. An edit changes, adds or removes a letter, and every new letter comes out of a small bag.

    CAT → COT → COWS → CAT
        1     2      3

Type a word, or tap it out on the tiles, and the page shows how high that leap would go and what it would cost. Press Enter to leap, and the letters act out which were kept, swapped, added and dropped. Undo is free, even of Start over or of a link that replaced your trip, and Hint spells out a good word a letter at a time. A lookout says whether par and home are still in reach, and Back to par takes back the leaps that lost them. If you're stuck, Copy link lets a friend carry on from your spot, or you on another device.

Each day has three courses, of four, five and six leaps, and you can go back to any earlier day. A trip earns a star for getting home, one for spending no more letters than par, and one for needing no hint. Trips and stars are kept in the browser, and the page sends nothing anywhere. A link's words are in its address, so the site's host sees those when it's opened.

It's written in Stet, whose web pages are experimental. It has only been tried in Chromium. These need Node 22.15 or later:

    stet run --watch    # serves it at http://127.0.0.1:8080
    stet test --scripts # runs the tests, some of them in Chromium
    stet prove          # proves the claims
    stet release        # writes the site to site/dist

## The rules

From the brief, SPEC.md:

1. A leap's height is the smallest number of single-letter edits between two built-in words.
2. The first leap is one high, and each is exactly one higher than the one before.
3. The last leap lands on the starting word, at exactly its own height.
4. New letters are paid for from the bag.
5. When equally short edits exist, the game uses one that the bag can pay for.
6. Every daily bag permits a complete round trip.

Where the brief is silent, this is what was decided:

- A letter is new if it's added or swapped in, even if the old word had it somewhere else. The leap home is paid for like any other, and dropped letters don't go back in the bag.
- Of the shortest edits that the bag can pay for, the game uses one that takes the fewest letters. If several tie, it doesn't look ahead to see which letters you'll want later, since it shows the price before you leap, and published pars and saved trips must not shift. That spoils about 1 in 1,200 of the Hop routes that the bag could pay for. On 12 January 2027, CLAY → CLAM → CALM pays the only A where an L would do, and so HELP can't get home.
- A word may be used twice, and passing through the starting word early doesn't end a trip.
- A leap that would strand the frog is allowed. The page warns of the plain cases: a letter of home that would be gone for good, or a leap home that couldn't be made next.
- Par is the cost of a thrifty route of everyday words. It can always be matched, and may be beaten.
- A hint costs its star for that day's course, even after starting over. The best stars are kept. A hint that says there's no way home is free, and so is one whose search gave up. Hints that were counted before there was a lookout stay counted.
- Nobody competes here. So a future day opens by its address, and the route that set par can be read after finishing, and replayed for three stars.
- Start over and Play again don't ask first. Instead, Undo then brings back the whole trip, with its result if it was finished. That chance belongs to the tab where the button was pressed. It ends when a leap is made or a link is used on that puzzle in any tab, when that tab opens another day or course, or at a reload. A hint taken in between still counts, so the result says "With a hint", but stars already earned stay.
- The day is the player's own. A puzzle that's open at midnight stays open. A reload then opens the new day's, and the trip is under the day before.
- The arrows beside the date stay where they are, whichever day is shown.
- No leap can be made until the frog has landed, which takes as long with reduced motion.
- There are about 15,500 words, of three to six letters. The list was written for this game and not checked against a dictionary, so it will lack some good words and have a few doubtful ones.

### The lookout

These must always hold:

1. The lookout never says anything false, counts included, about the trip that's on the screen. It never shows an earlier position's report, however late a download or the storage answers.
2. Following the hints from where it says that par is in reach always finishes within par.
3. The rules for saves, below, hold for Back to par and its Undo too.

- **The report.** On an unfinished trip, it says that par is in reach, that home is but par isn't, or that there's no way home. A way home is any that the game would accept. If what's in reach takes more than everyday words from here on, it adds that a less common word is needed. With exactly one word left to choose, it counts the words that get home, and those within par, or says "No word gets home." It's free, names no word, and ignores what's being typed.
- It's ready within about two seconds of a landing, and until then says that it's looking. Typing, moves and the frog's flight don't wait for it, since it runs in a worker. If the browser can't load that, or is still loading it three seconds after a move, the page searches by itself, and may pause. The report then comes within about five seconds of a landing, even if the download never ends. The page also searches for a hint, and for Back to par on a result that the lookout hasn't yet seen.
- **If its search gives up,** it says only what it knows, or that it can't tell. That never happens on the route that set par, or with one word or none left to choose. The same position always gets the same report, since the search counts its steps and doesn't watch the clock.
- **It gave up in 4 of 11,680 Moonshot positions, or about 1 in 2,900.** Those were the first four leaps of eight random trips for each day of 2027, half of them on everyday words. On a desktop computer, half of the reports took 10 ms or less, 99 in 100 about 0.15 s or less, and the slowest 1 s.
- **Back to par** is offered when the lookout says that par is out of reach or that there's no way home, and on a result that's over par. It takes back the fewest leaps that leave the frog where the lookout says that par is in reach. It's free, and saved like any move. Undo then brings all of those leaps back, with any result. That chance ends as it does after Start over, and at any other change to the trip in any tab. A hint isn't such a change.
- **Hints agree with it.** Where par is in reach, they keep it in reach, with everyday words if those can do that. Elsewhere they lead home, wherever the lookout found a way. If the search among everyday words gives up, the report says that it may take a less common word, and a hint may use one.
- **A dead end** has its own words, icon and striped edge. The report is just above the word field, in a region that screen readers announce.
- **The switch** is the eye at the top of the page. The lookout starts on, and the browser remembers if it's switched off. There's then no report and no Back to par, and hints, stars and the copied result are the same.

### Links

These must always hold:

1. A copied link always gives the very spot that it was copied from, on whatever day it's opened. Where that would take away the player's own leaps, it takes one press, as below.
2. No link, however it's been edited, makes a leap that the game would refuse.
3. Undo straight after "Use the link" gives back exactly the trip that the player had.
4. The page never says that a link would replace leaps unless it would.
5. The rules for saves, below, hold for links and for that Undo too.

- **Copy link** is on an unfinished trip that has at least one leap. It copies just the page's address, ending as in `?course=hop&day=2027-03-01&words=rule-able`. The day is always spelled out, and the words are those landed on, in lower case, without what's being typed. The page says that the link gives away those words, or that the browser wouldn't copy it. Copying is free, and changes nothing.
- **Opening a link** gives the same leaps, bag and letters spent, and the page says that they came from a link, until the frog moves or another puzzle is opened. From there it's a trip like any other: it's saved, and earns stars as usual. A link carries no stars and no hint, and isn't a hint. Those that this browser already had for the puzzle stay.
- **If the link would take away leaps that are saved in this browser, the page asks first.** No tab may save over leaps that it hasn't shown, so the player's own trip opens, finished or not, with "Use the link" and "Keep my trip" above it. Moving the frog or opening another puzzle turns the link down too. A link that only adds leaps to the saved trip, or matches it, is used without asking, and Undo then takes back one leap.
- **After "Use the link", Undo brings back the whole trip that it replaced,** with any result. The question says so beforehand, and the page afterwards. That chance ends as it does after Back to par, and a hint taken in between still counts.
- **The question follows the trip.** If another tab takes away the leaps that it was about, it says that the link would only add leaps, and still waits for a press, so that the other tab's move stands. If another tab puts the frog on the link's spot, the link counts as used.
- **Capitals are fine.** If the words break any rule, or would finish the trip, none is used. The puzzle opens as it would without them, and the page says that they couldn't be used. An empty `words=` is the same as none.
- The words leave the address once they've been used or turned down, so a reload doesn't undo later play. The course and day stay in it.

### Saves

These must always hold:

1. Nothing that a player does, and no damage to one puzzle's save, takes away the trip, hint or stars of another puzzle.
2. Best stars never go down, a hint is never forgotten, and a tab that's behind never saves over leaps that it hasn't shown, however late the storage answers. The only exceptions are damage to that puzzle's own save, the last two seconds before a crash, and the limit below.

**If two tabs save the very same puzzle at the same instant, either save may stand.** An instant is the time from reading a save to writing it, usually a few hundredths of a second. If a tab hears of another's save while it waits to read, it reads again. But two tabs whose moves on one puzzle both wait for storage may save at the same instant when it answers.

- Each puzzle has a save of its own, in IndexedDB. A move shows once it's on disk, and anything that's pressed meanwhile waits its turn. The board isn't drawn until the day's saves have been read.
- When the board or a move has waited three seconds for storage, the page says so, to screen readers too, and that a reload may help. It keeps waiting. Once the answer comes, it carries on, and the notice goes.
- Tabs share their trips. A tab that has missed another's move catches up and says so, in place of making its own.
- A puzzle whose save can't be read opens as unplayed, and can be played and saved again. A tab that had already read it carries on from what it had.
- Saves from earlier builds carry over by themselves, including the sound entries beside a damaged one, and any that such a build had moved aside as damaged. Once a puzzle has been played on this build, they can add stars or a hint to it, but never replace its trip. An earlier build doesn't see new saves, and its own last leaps on a trip can still be lost in a crash.
- If the browser won't store anything, the game can still be played, and says that it can't save. It tries again after each move. If another tab has saved that puzzle by then, that tab's trip stands, with the hint and best stars of both.

## What's proved

These rules are proved for every input. The proofs all stop at the same places:

- They cover the answers that the game works out. That the page asks about the right trip, and then shows, words and saves the answer correctly, is only tested.
- They don't show that an answer always comes, or how soon.
- "A word" is one that the game finds in its list. That it finds every listed word is only tested.
- "A way home" is one that the game would accept, paid for as the game pays. Another choice between equally cheap edits might have left a way where there's now none, as with CLAY above.

The rules:

- **Heights are right** (distance.stet, edits.stet). A leap's height is the fewest single-letter edits that turn one word into the other.
- **No trip breaks rules 1 to 4** (trip.stet, words.stet), even one from a save or a link. Each leap starts where the last one landed, lands on a listed word, and is one higher than the last. A finished trip ends at home. Each of the bag's letters is still in it, or has paid for one new letter.
- **A leap pays for just its new letters** (bag.stet, trip.stet, daily.stet). The letters spent are the total of what the leaps paid. Par is that total for a real finished trip, so it can be matched.
- **No fair leap is refused** (bag.stet, trip.stet). A leap is accepted exactly when it follows the rules and the bag can pay for one of its shortest sets of edits, which is rule 5. Of those sets, it pays for one with the fewest letters. A refused leap changes nothing, and the reason for it is true.
- **A trip's words bring it back as it was** (trip.stet). On the same puzzle, they give the same leaps, edits and bag. Leaving off the last words, as Undo does, takes back just those leaps. If a saved word breaks a rule, the leaps before it are kept.
- **A move takes away no stars, no hint and no unseen leaps** (progress.stet). It's recorded exactly when the saved trip is the one that the player was looking at. Neither a move nor catching up with another tab lowers the best stars, forgets a hint or changes another puzzle. This is proved only of the copy of the saves that a tab holds in memory. That saves reach the disk, outlast a crash, are safe from other tabs and carry over from earlier builds is only tested.
- **Undoing Start over, Back to par or "Use the link" gives back the words that it took away** (progress.stet). That works straight after the move, and never unless the saved trip is still the one that the move left. If the move only took leaps back, Undo only adds leaps. It leaves the hint and stars as they are. That the page keeps the right trip to bring back, and when else that chance ends, are only tested.
- **A link's words lead back to their spot** (link.stet). On the same puzzle, they give the same leaps, edits and bag, in capitals or not. However they've been edited, they're all used or none is, and they never finish a trip. The game can tell exactly whether they'd take away any of the player's own leaps. That the page then asks first, that it warns only then, and that the link names the right day and course, are only tested.
- **The lookout's findings are true** (search.stet, stops.stet, prospect.stet, report.stet). If it finds par or home in reach, there's such a way, and if it finds one out of reach, there's none. It's also right about needing a less common word, and both of its counts are exact. It always finds par on the route that set par, and never gives up when one word or none is left to choose. Anywhere else, it may give up.
- **Back to par stops at the latest spot where the lookout finds par in reach** (prospect.stet). It may pass a spot where the lookout gave up. When the button is offered is only tested.
- **Hints are true, and agree with the lookout** (hint.stet). A hinted word can be leapt to, and there's a way home after it. A hint has a word wherever the lookout finds a way, and says that there's no way home just where the lookout does. From where the lookout finds par in reach, following the hints finishes within par.
- **The preview is true** (forecast.stet). It accepts just the leaps that the game would, and has their real height, edits and price. It warns only if there would be no way home. It always warns if a letter of home would be lost, or if the leap home would be next and couldn't be made. It may not warn of other dead ends.

Rule 6, that every daily bag has a way home, is **checked on every call**: each puzzle is played through by the real rules before it's offered, and it's proved that none can skip that check. If 200 tries at a puzzle all failed, a three-leap reserve would stand in. That the reserve isn't needed is only tested, for every day of 2027.

## What's only tested

- That the game finds every listed word, and that none is listed twice, which would throw off the lookout's counts. The tests try them all.
- That published puzzles don't change. Every puzzle from December 2026 to the end of 2027 is pinned, with its par and route, and so are a few days in other years and the word list, to which words may only be added. Which of two equally cheap edits is paid for is pinned on a sample of 10,000 pairs of words.
- That the search seldom gives up, which the tests check on 100 random Moonshot positions, and that the route that set par has only everyday words. The rate and the times above were measured once, by hand.
- That the page never shows an earlier position's report, through moves, other tabs, reloads and other puzzles. In a real Chromium, a whole trip is played while the lookout's search never ends, and reports are timed while its worker's download is held back.
- That par takes some thrift, how stars are awarded, which hints cost one, the copied result, and the wording of every hint, warning and refusal.
- All that the page does and draws, including that it saves and replays the right trip for the day and course that's open, that it saves only in the proved way, and that it never marks a fair leap as refused. Page tests play whole trips and read back the bag, the log, the arcs and the animated letters. Two tabs are played at random against a plain model of the trips, hints and stars. Tests also try double presses, undoing in midair, reloads, stale tabs, damaged, full or refused storage, earlier builds' saves, midnight, reduced motion, the keyboard's focus and narrow screens.
- That links are copied, opened and saved as described above, on other days and over a player's own trip. Two tabs open links and undo them at random, against a plain model. The scripts in test/ also try one link in two tabs at once, a refused clipboard, a crash, a slow disk, a stale tab and addresses of 2 MB.
- That saves outlast a crash, and that tabs don't undo each other's. The scripts in test/ kill a real Chromium, have its tabs save at the same instant or after being busy, and press things while its disk is held up. They also time the notice that the game is waiting, and answer one tab's read late while another plays.
- That the arrows stay put. A script taps one point of the screen, and compares their places on five days in 28 sizes of window.
- That damage to one entry of an earlier build's save hides no other. The test replaces every span of each entry with 13 kinds of junk, and cuts the save off at every length.

Nothing tests how the sound sounds, and the page hasn't been tried with a screen reader.

## The code

The page is all in site/src, where a file's tests and styles are beside it. The lemmas for the search and for links are in site/src/proofs.

| Part | Files |
|-|-|
| The rules | words, distance, edits, bag, trip |
| Puzzles, advice and scores | daily, search, stops, sketch, prospect, report, hint, forecast, score, progress, link, wording |
| The state | game, lookout, saves, disk, choice, flight, sound |
| The picture | layout and motion work out where things are, and pond, scenery, frog and tiles draw them |
| The rest of the page | app, masthead, controls, lookout_view, link_view, keys, logbook, script_view, homecoming, help |

To add a word, put it in alphabetical order in words/others.txt, and in `added_words` in daily.tests. Changing words/everyday.txt changes every day's puzzles, and a saved trip is kept only as far as it still fits its puzzle, so daily.tests fails if you do.

The page uses Stet's look, icons, tabs, dialog and toasts. It leaves out the shortcuts widget, because every letter key types into the word and there are no commands to list. It leaves out tooltips too, since the browser's own `title` does for its few buttons. What it says about an opened link is neither a toast nor a dialog, since that has to go when the puzzle does, and leave the player's own trip in view.

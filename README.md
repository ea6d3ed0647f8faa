# Ever Higher Leaps

Ever Higher Leaps is a daily word game for people who find word ladders too tame. A frog leaps from word to word. The first leap is one edit, the second is two, and so on, and the last and highest has to land back on the word that it started from. An edit changes, adds or removes a letter, and every new letter comes out of a small bag.

The game is a web page with no server. It keeps your trips and stars in the browser, and sends nothing anywhere. It's written in Stet, whose web pages are experimental.

## Start it and play a trip

You need Stet, and Node 22.15 or later. Run this in the project's folder:

    stet run --watch

Then open <http://127.0.0.1:8080/?course=hop&day=2027-03-01>. That puzzle starts on RUDE, and its par is 7 letters. Type each word and press Enter, waiting for the frog to land each time.

| Leap | What you do | Edits | Letters that it costs |
|-|-|-|-|
| RUDE → RULE | Type `rule`. | 1 | L |
| RULE → ABLE | Type `able`. | 2 | A and B |
| ABLE → BEG | Type `beg`. | 3 | G |
| BEG → RUDE | Press "Leap home". | 4 | R, U and D |

The page says "Home again!" and "7 letters spent, and par is 7". You get three stars: one for getting home, one for spending no more letters than par, and one for needing no hint.

The plain address, <http://127.0.0.1:8080>, opens today's puzzle. Each day has three courses, the Hop, the Vault and the Moonshot, of four, five and six leaps, and you can go back to any earlier day.

As you type a word, or tap it out on the tiles, the page shows how high that leap would go and what it would cost. If you're stuck, Undo is free, and Hint spells out a good word a letter at a time. A lookout says whether par and home are still in reach, and Back to par takes back the leaps that lost them. Copy link lets a friend carry on from your spot.

## What's proved

Stet proves these for every input. The files in parentheses have the claims.

- **A leap's height is right** (distance, edits). It's the fewest single-letter edits that turn one word into the other.
- **No trip breaks the rules,** even one from a save or a link (trip, words). Each leap starts where the last one landed, lands on a listed word, and is one higher than the last. A finished trip ends at home. Each of the bag's letters is still in it, or has paid for one new letter.
- **A leap pays for just its new letters** (bag, trip, daily). The letters spent are the total of what the leaps paid. Par is that total for a real finished trip, so it can be matched.
- **No fair leap is refused** (bag, trip). A leap is accepted exactly when it follows the rules and the bag can pay for one of its shortest sets of edits. Of those sets, it pays for one with the fewest letters. A refused leap changes nothing, and the reason for it is true.
- **The preview is true** (forecast). It accepts just the leaps that the game would, and has their real height, edits and price. It warns only if there would be no way home. It always warns if a letter of home would be lost, or if the leap home would be next and couldn't be made.
- **The lookout's findings are true** (search, stops, prospect, report). If it finds par or home in reach, there's such a way, and if it finds one out of reach, there's none. It's right about needing a less common word, and its counts are exact. It always finds par on the route that set par, and never gives up when one word or none is left to choose.
- **Back to par stops at the latest spot where the lookout finds par in reach** (prospect). It may pass a spot where the lookout gave up.
- **Hints are true, and agree with the lookout** (hint). A hinted word can be leapt to, and there's a way home after it. A hint has a word wherever the lookout finds a way, and says that there's no way home just where the lookout does. From where the lookout finds par in reach, following the hints finishes within par.
- **A trip's words bring it back as it was** (trip, link). On the same puzzle, they give the same leaps, edits and bag, and a link's do so in capitals too. Leaving off the last words takes back just those leaps. If a saved word breaks a rule, the leaps before it are kept.
- **A link's words are all used or none is,** and they never finish a trip (link). The game can tell exactly whether they'd take away any of the player's own leaps.
- **Undoing a move that replaced the trip gives back the words that it took away** (progress). That works straight after the move, and never unless the saved trip is still the one that the move left. It leaves the hint and stars as they are.
- **A move takes away no stars, no hint and no unseen leaps** (progress). It's recorded exactly when the saved trip is the one that the player was looking at. Neither a move nor catching up with another tab lowers the best stars, forgets a hint or changes another puzzle. This is proved only of the copy of the saves that a tab holds in memory.

The proofs cover the answers that the game works out. They don't show that an answer always comes, or how soon. In them, "a word" is one that the game finds in its list, and "a way home" is one that the game would accept, paid for as the game pays.

That every daily bag has a way home is **checked on every call**. Each puzzle is played through by the real rules before it's offered, and it's proved that none can skip that check. If 200 tries at a puzzle all failed, a three-leap reserve would stand in.

## What's only tested

- **All that the page does is only tested.** That includes asking about the right trip, and then showing, wording and saving the answer. It also includes how stars are awarded, when Back to par is offered, which trip Undo brings back and for how long, and when a link asks first. Page tests play whole trips and read back the screen, and play two tabs at random against plain models.
- **Saves are only tested** to reach the disk, outlast a crash, be safe from other tabs and carry over from earlier builds. Scripts kill a real Chromium, race its tabs and hold up its disk.
- **The lookout is only tested** to report on time, and on the trip that's on the screen. That it seldom gives up is tested on 100 random Moonshot positions.
- **The word list is only tested** to have every word found, and none listed twice, which would throw off the lookout's counts. The tests try them all.
- **The puzzles are only tested** to stay as they were published, to take some thrift for par, to have a par route of everyday words, and not to need the reserve on any day of 2027. Every puzzle from December 2026 to the end of 2027 is pinned, and so are the word list and a sample of the choices between equally cheap edits.

The page has only been tried in Chromium, and never with a screen reader. Nothing tests how the sound sounds.

## The rules

SPEC.md gives the rules of a trip. These are the rest.

### What must always hold

1. The lookout never says anything false, counts included, about the trip that's on the screen, and never shows an earlier position's report.
2. Following the hints from where the lookout says that par is in reach always finishes within par.
3. A copied link always gives the very spot that it was copied from, on whatever day it's opened. Where that would take away the player's own leaps, it takes one press.
4. No link, however it's been edited, makes a leap that the game would refuse.
5. The page never says that a link would replace leaps unless it would.
6. Undo straight after "Use the link" gives back exactly the trip that the player had.
7. Nothing that a player does, and no damage to one puzzle's save, takes away the trip, hint or stars of another puzzle.
8. Whatever the move, best stars never go down, a hint is never forgotten, and a tab never saves over leaps that it hasn't shown. The only exceptions are damage to that puzzle's own save, the last two seconds before a crash, and the limit below.

They hold however late a download or the storage answers, with one limit. **If two tabs save the very same puzzle at the same instant, either save may stand.** An instant is the time from reading a save to writing it, usually a few hundredths of a second. Two tabs whose moves on one puzzle both wait for storage may also save at the same instant when it answers.

### Leaps

- There are about 15,500 words, of three to six letters. The list wasn't checked against a dictionary, so it lacks some good words and has a few doubtful ones.
- A letter is new if it's added or swapped in, even if the old word had it somewhere else. The leap home is paid for like any other, and dropped letters don't go back in the bag.
- Of the shortest edits that the bag can pay for, the game uses one that takes the fewest letters. If several tie, it doesn't look ahead, since it shows the price before you leap, and published pars and saved trips must not shift. That spoils about 1 in 1,200 Hop routes. On 12 January 2027, CLAY → CLAM → CALM pays the only A where an L would do, and so HELP can't get home.
- A word may be used twice, and passing through the starting word early doesn't end a trip.
- A leap that would strand the frog is allowed, and the preview warns of only the plain cases.
- No leap can be made until the frog has landed, which takes as long with reduced motion.

### Days, stars and hints

- The day is the player's own. A puzzle that's open at midnight stays open, and a reload then opens the new day's. The arrows beside the date stay in one place, whichever day is shown.
- Par is the cost of a thrifty route of everyday words, and may be beaten. Each puzzle keeps its best stars.
- Nobody competes here. So a future day opens by its address, and the route that set par can be read after finishing, and replayed for three stars.
- A hint costs its star for that puzzle, even after starting over. It's free if it says that there's no way home, or if its search gave up.
- Where par is in reach, hints keep it in reach, with everyday words if those are known to do that. Elsewhere they lead home, wherever the lookout finds a way.

### Undo

- Undo takes back one leap of an unfinished trip.
- Start over, Play again and Back to par don't ask first. After any of them, or after "Use the link", Undo brings back the whole trip instead, with any result, and the page says so.
- That chance belongs to the tab where the button was pressed. It ends when any tab changes that trip, even if the change is undone, when this tab opens another day or course, or at a reload.
- A hint doesn't end the chance. It still counts, so a result that comes back says "With a hint", but stars already earned stay.

### The lookout

- On an unfinished trip, it says that par is in reach, that home is but par isn't, or that there's no way home. It adds if a less common word is needed from here on. With exactly one word left to choose, it counts the words that get home, and those within par. It's free, names no word, and ignores what's being typed.
- The report is just above the word field, in a region that screen readers announce. A dead end has its own words, icon and striped edge.
- It says that it's looking until it knows, which is within about two seconds of a landing. It searches in a worker, so nothing waits for it. If the worker can't be loaded, or is still loading three seconds after a move, the page searches by itself, may pause, and reports within about five seconds. The page also does the search for a hint, and for Back to par on a result that the lookout hasn't yet seen.
- If its search gives up, it says only what it knows, such as that it may take a less common word, or that it can't tell. That happened in about 1 in 2,900 random Moonshot positions. The search counts its steps and doesn't watch the clock, so a position always gets the same report.
- Back to par is offered when the lookout says that par or home is out of reach, and on a result that's over par. It's free, and takes back the fewest leaps that leave the frog where the lookout says that par is in reach.
- The eye at the top of the page switches the lookout, which starts on, and the browser remembers that. While it's off, there's no report and no Back to par, and nothing else changes.

### Links

- Copy link is on an unfinished trip that has at least one leap, and is free. It copies just an address, which ends as in `?course=hop&day=2027-03-01&words=rule-able`, with the day spelled out and the words that were landed on. The page says that the link gives away those words, or that the browser wouldn't copy it. The site's host sees them too when the link is opened.
- A link that matches the saved trip, or only adds leaps to it, is used without asking. The page says that the leaps came from a link, until the frog moves or another puzzle is opened. From there it's a trip like any other. A link carries no stars and no hint, and isn't a hint.
- If a link would take away saved leaps, the player's own trip opens, with "Use the link" and "Keep my trip" above it. The question says that Undo can bring the trip back. Moving the frog or opening another puzzle also turns the link down.
- If another tab takes away the leaps that the question was about, it says that the link would only add leaps, and still waits for a press. If another tab puts the frog on the link's spot, the link counts as used.
- Capitals are fine, and an empty `words=` is the same as none. If the words break any rule, or would finish the trip, the puzzle opens without them, and the page says that they couldn't be used.
- The words leave the address once they've been used or turned down, so a reload doesn't undo later play. The course and day stay in it.

### Saves

- Each puzzle has a save of its own, in IndexedDB. The board isn't drawn until the day's saves have been read. A move shows once it's on disk, and anything that's pressed meanwhile waits its turn.
- When the board or a move has waited three seconds for storage, the page says so, to screen readers too, and that a reload may help. Once the answer comes, it carries on, and the notice goes.
- Tabs share their trips. A tab that has missed another's move catches up and says so, in place of making its own.
- A puzzle whose save is damaged opens as unplayed, and can be played and saved again. A tab that had already read it carries on from what it had.
- If the browser won't store anything, the game can still be played, and says that it can't save. It tries again after each move. If another tab has saved that puzzle by then, that tab's trip stands, with the hint and best stars of both.
- Early builds kept every puzzle in one save, in local storage. Its sound entries carry over by themselves, even from a save that's damaged or was moved aside. Once a puzzle has a save of its own, they can add stars or a hint to it, but never replace its trip. A tab on such a build doesn't see new saves, and its own last leaps can be lost in a crash.

## The code

    stet test --scripts # runs the tests, some of them in Chromium
    stet prove          # proves the claims
    stet release        # writes the site to site/dist

The page is all in site/src, where a file's tests and styles are beside it. The page tests share helpers.tests, and the longer lemmas are in site/src/proofs. The scripts in test/ play the built site in a real Chromium, and each begins by saying what it covers.

| Part | Files |
|-|-|
| The rules | words, distance, edits, bag and trip |
| Puzzles, advice and scores | daily, search, stops, sketch, prospect, report, hint, forecast, score, link and wording |
| Saves | progress has their rules, saves reads and writes them through disk, and earlier_saves carries over the old ones. |
| What's on the screen | choice has the day and the course, board has the trip, and word_field, lookout, flight and sound each have their own state. |
| Moves | game takes each press in turn, and makes leaps. It hands the rest to hinting, undo and opened_link, and they all save through turn. |
| The picture | layout and motion work out where things are, and pond, scenery, frog and tiles draw them. |
| The rest of the page | app, masthead, controls, keys, lookout_view, link_view, storage_notices, logbook, script_view, homecoming, clipboard and help |

To add a word, put it in alphabetical order in words/others.txt, and in `added_words` in daily.tests. Words may only be added. Changing words/everyday.txt changes every day's puzzles, and a saved trip is kept only as far as it still fits its puzzle, so daily.tests fails if you do.

The page uses Stet's look, icons, tabs, dialog and toasts. It leaves out the shortcuts widget, because every letter key types into the word and there are no commands to list. It leaves out tooltips too, since the browser's own `title` does for its few buttons. What it says about an opened link is neither a toast nor a dialog, since that has to go when the puzzle does, and leave the player's own trip in view.

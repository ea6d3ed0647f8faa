# Reviews

## 9 January 2027, at 5cb05a0

One small bug was found, and it loses nothing. All of this was tried on the built site, in Chromium.

- **The rules and the lookout.** A separately written brute-force player agreed with the page on the bag, the report and the counts in 1,053 random positions from all three courses, each with at most two words left to choose. In about 2,900 early Moonshot positions, the slowest report took 1.8 s on a busy machine, including the page's load. One run of that script hung. It didn't when repeated with the same seed, and the cause wasn't found.
- **Links.** Stray hyphens, broken escapes, repeated and extra parameters, impossible and far-off days, plain HTTP, and links that match, extend or replace a trip. Also Back and Forward, two links at once, and a crash after "Use the link".
- **The page.** Double clicks at three screen sizes, typing after the link's question, four locales and time zones, and the word list against common words.

### Bug

**1. A link that's opened in two tabs at once warns of replacing leaps when it would replace none.**

- Input: in a browser that has never played, open `?course=hop&day=2027-03-01&words=rule-able` in two tabs at the same moment. It happened in 9 of 16 tries with the tabs up to 25 ms apart, and in none of 24 at 50 to 200 ms.
- Right answer: both tabs are on ABLE and say that the leaps came from a link. README.md says "A link that only adds leaps to the saved trip, or matches it, is used without asking."
- What happened: one tab showed the link's own trip under "You already have a trip here, shown below. Using the link would replace its leaps.", and kept the words in its address. With `words=rule` in the first tab and `words=rule-able` in the second, the second stayed on RULE with the same warning, in 2 of 4 tries.

### For the owner to decide

README.md allows each of these.

1. **"Use the link" discards a trip for good, even a finished one.** Finish the Hop of 1 March 2027 by RULE, BULL and SOIL, open `?course=hop&day=2027-03-01&words=crude`, and press "Use the link". The stars stay, but Undo goes to RUDE, and nothing brings back the trip or its result. So helping a stuck friend costs you your own trip. The question doesn't say that this is final, and Start over, Play again and Back to par can all be undone. Should this be too?
2. **A link ends the chance to undo Play again, without asking.** Finish that trip, press Play again, and open that link in another tab. It's used at once, and the first tab's Undo no longer brings the finished trip back.
3. **The lookout can miss a dead end.** On `?course=moonshot&day=2027-05-19&words=stale-snake` and `?course=moonshot&day=2027-10-04&words=shill-sails` it can't tell, the hint finds nothing, and Back to par isn't offered. Trying every word shows that neither has a way home. These were the only two of the 2,900 where it gave up.

Two limits that the owner has already accepted are as described. On 12 January 2027, CLAY, CLAM, CALM and HELP can't get home, since CALM took the only A. A hint that's asked for at the instant of another tab's leap isn't counted.

## 9 January 2027, a second review, at 927d5a7

One small bug was found, and it loses nothing. This looked where the review above didn't, on the built site in Chromium, with mouse, key and touch events. Phones were emulated. No other browser, real phone or screen reader was tried.

- **Earlier builds.** Trips, stars and hints were saved by real builds of 2ca883a, 52f85a9, 42ce7e4 and bdfa6af. They were then opened in this one, with the old tab still playing, under a link, and after a crash.
- **Hints.** On 681 puzzles from all three courses, some random leaps were made, and the hints were then followed home, by way of Back to par from a dead end. Par, rare words, the log, the bag and the stars always agreed with what the lookout had said.
- **Storage.** Site data that's blocked, or cleared during play, a full quota that's then freed, a private window, a save's file deleted from the disk, and coming Back to a stale page. After every 25 of 2,600 random presses and links in three tabs, the tabs agreed with each other and with a reload.
- **Input and screens.** Typing with the focus lost or How to play open, emoji, an input method, and midnight. At 12 screen sizes, what a second press lands on once the first has moved things. It was never Hint.
- **Other.** A worker that's missing, broken or stalled. No day from 2020 to 2026 or 2028 to 2036 needs the reserve puzzle (run as a test, and not in the page).

### Bug

**1. On a phone, a second tap on "The day before" goes back to today.**

- Input: open the game's plain address on 9 January 2027, on a screen of 390 by 844. Tap the middle of the ‹ arrow six times, in the same place, 0.7 s apart.
- Right answer: 8, 7, 6, 5, 4 and 3 January, as in a window 1,280 wide. README.md says that "you can go back to any earlier day", and this arrow is how a player does that.
- What happened: the page showed Jan 8, Today, Jan 8, Today, Jan 8, Today. After the first tap the arrow has moved, and the date, which means "Go to today", is under the finger. A player who aims again does get there.
- It's the same at widths of 375, 412, 430 and 768, and with a mouse at 800. At 360 it's the same or the later taps do nothing, depending on the font. At 320 it works.

### For the owner to decide

README.md names each of these gaps.

1. **If the worker's download stalls, the lookout never reports.** Hold back the reply to `assets/worker-jobs-….js`, as a poor connection might, and leap to SOUND, SON, MIND and MODEL on the Moonshot of 1 March 2027. A minute later it still says "The lookout is looking…", with no Back to par, though Hint says that there's no way home. The report comes once the download does. README.md promises one in about two seconds, and the page searches by itself only if the download fails. Should it after a wait too?
2. **A damaged save is dropped without a word.** Leap to SAME on the Hop of 28 February 2027, close the browser, and delete that save's file from its profile. The puzzle opens as unplayed, and nothing says that a save was lost. Other puzzles are unharmed. Should the player be told?

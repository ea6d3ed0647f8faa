# Reviews

## 9 January 2027, at 5cb05a0

One small bug was found, and it loses nothing. All of this was tried on the built site, in Chromium.

- **The rules and the lookout.** A separately written brute-force player agreed with the page on the bag, the report and the counts in 1,053 random positions from all three courses, each with at most two words left to choose. In about 2,900 early Moonshot positions, the slowest report took 1.8 s on a busy machine, including the page's load. One run of that script hung. It didn't when repeated with the same seed, and the cause wasn't found.
- **Links.** Stray hyphens, broken escapes, repeated and extra parameters, impossible and far-off days, plain HTTP, and links that match, extend or replace a trip. Also Back and Forward, two links at once, and a crash after "Use the link".
- **The page.** Double clicks at three screen sizes, typing after the link's question, four locales and time zones, and the word list against common words.

### Bug

**1. A link that's opened in two tabs at once warns of replacing leaps when it would replace none.**

- Input: in a browser that has never played, open `?course=hop&day=2027-03-01&words=rule-able` in two tabs at the same moment. It happened in 9 of 16 tries with the tabs up to 25 ms apart, and in none of 24 at 50 to 200 ms.
- Right answer: both tabs are on ABLE and say that the leaps came from a link. README.md says "A link that only adds leaps to the saved trip, or matches it, is used without asking."
- What happened: one tab showed the link's own trip under "You already have a trip here, shown below. Using the link would replace its leaps.", and kept the words in its address. With `words=rule` in the first tab and `words=rule-able` in the second, the second stayed on RULE with the same warning, in 2 of 4 tries.

### For the owner to decide

README.md allows each of these.

1. **"Use the link" discards a trip for good, even a finished one.** Finish the Hop of 1 March 2027 by RULE, BULL and SOIL, open `?course=hop&day=2027-03-01&words=crude`, and press "Use the link". The stars stay, but Undo goes to RUDE, and nothing brings back the trip or its result. So helping a stuck friend costs you your own trip. The question doesn't say that this is final, and Start over, Play again and Back to par can all be undone. Should this be too?
2. **A link ends the chance to undo Play again, without asking.** Finish that trip, press Play again, and open that link in another tab. It's used at once, and the first tab's Undo no longer brings the finished trip back.
3. **The lookout can miss a dead end.** On `?course=moonshot&day=2027-05-19&words=stale-snake` and `?course=moonshot&day=2027-10-04&words=shill-sails` it can't tell, the hint finds nothing, and Back to par isn't offered. Trying every word shows that neither has a way home. These were the only two of the 2,900 where it gave up.

Two limits that the owner has already accepted are as described. On 12 January 2027, CLAY, CLAM, CALM and HELP can't get home, since CALM took the only A. A hint that's asked for at the instant of another tab's leap isn't counted.

# Reviews

## 2027-01-09, at d7f0567
Two bugs, both in how a round is shown. I found none in who is served, in the counts or in Compare.

### Bugs
**1. A pause just after a round leaves the round before's halos on the floor, for as long as it lasts.**
- Input: open the page, and choose None before round 11. Press Pause a tenth of a second after the panel says "Round 11", and wait a minute.
- Right answer: one halo round Passports and one round Pets, as round 11's signs say ("9 callers, 5 clerks" and "28 callers, 5 clerks"). SPEC.md has halos enclose the groups that are short. README.md says that they describe the latest round "even when the hall is paused", and allows about half a round, under a second, for the fade.
- What it did: Passports had its sign and four left waiting, but no halo. One outline still held both Pets and Housing, though Housing had nobody waiting and shared no clerk with Pets. The picture was the same after 10 and 60 seconds, and was right a second after Play.

**2. The line about the round can tell of a chain that no caller took.**
- Input: open the page, and pause before round 11. Draw Housing → Weddings and Housing → Passports, press Play, and read the line for round 12.
- Right answer: a chain that the round used. All three Housing callers go to the Weddings desk, and the Passports desk serves five of its own. So "Spare time at Gardens passed to Weddings → Housing → Pets." would be true. The line is how a manager learns which links earn their place.
- What it did: it said "Spare time at Parking passed to Passports → Housing → Pets.", although nobody was sent along Housing → Passports. The sparks are launched from the same chains.
- It's rare. In 24,000 random rounds, the line named an unused link in 8, and some spark's chain had one in 76.

### For the owner to decide
- **Should overdue callers go ahead of the queue that's put first?** TICKET.md says that its callers are "called ahead of the other queues'", and README.md keeps the overdue ahead of them. The choice itself makes other queues overdue, so it wears off. With Pets first from the opening and the deputy off, Pets gets ten clerks in rounds 11 to 20, and then five to seven while its queue grows again. The chosen queue can even get less than its own share with no lunch, which never happens with Nobody first. With One chain, Crowds at 5 and Gardens first, round 99 served 2 of Gardens' 50. It still gained overall, turning away 47 by round 200 in place of 251. Such figures vary a little with the frame rate.
- **Should plans be allowed names that can't be told apart?** Keep accepts a lone zero-width space, which makes a plan and a row with no visible name. It also accepts "a b" with one space and again with two.
- **Should a tab whose save failed catch up with the others?** Fail to save a plan in one tab, make room, and keep a plan in a second tab. The first doesn't show that plan, and its next Keep isn't saved either. It does go on saying that saving failed.

### What I tried
- The proved rules, on the compiled JavaScript in Chromium, against a model that I wrote apart from the code: 150 days of 160 rounds, with random links, lunches, surges, crowds and first queues. Every call, short group and "gave way" sentence agreed, as did all 1,068 rows of Compare, queue by queue, and their Best marks.
- Each queue put first for 200 rounds, with One chain and Crowds at 4.5 and 5.
- Plans: emoji, accents, "Straße" and "STRASSE", markup and broken text in names; seven kinds of damaged save; storage that's full or denied; two tabs; and forgetting all four plans under an open table.
- A drag that's let go outside the hall, halos with long links and a lunch, and the table and preview on a phone's screen. Compare took 0.13 s with four plans, 100 crowded rounds and a queue first.
- I didn't try a real GPU, a real phone or any browser but Chromium.

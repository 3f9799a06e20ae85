# Reviews

## 2027-01-09, at d7f0567
Two bugs, both in how a round is shown. I found none in who is served, in the counts or in Compare.

### Bugs
**1. A pause just after a round leaves the round before's halos on the floor, for as long as it lasts.**
- Input: open the page, and choose None before round 11. Press Pause a tenth of a second after the panel says "Round 11", and wait a minute.
- Right answer: one halo round Passports and one round Pets, as round 11's signs say ("9 callers, 5 clerks" and "28 callers, 5 clerks"). SPEC.md has halos enclose the groups that are short. README.md says that they describe the latest round "even when the hall is paused", and allows about half a round, under a second, for the fade.
- What it did: Passports had its sign and four left waiting, but no halo. One outline still held both Pets and Housing, though Housing had nobody waiting and shared no clerk with Pets. The picture was the same after 10 and 60 seconds, and was right a second after Play.

**2. The line about the round can tell of a chain that no caller took.**
- Input: open the page, and pause before round 11. Draw Housing → Weddings and Housing → Passports, press Play, and read the line for round 12.
- Right answer: a chain that the round used. All three Housing callers go to the Weddings desk, and the Passports desk serves five of its own. So "Spare time at Gardens passed to Weddings → Housing → Pets." would be true. The line is how a manager learns which links earn their place.
- What it did: it said "Spare time at Parking passed to Passports → Housing → Pets.", although nobody was sent along Housing → Passports. The sparks are launched from the same chains.
- It's rare. In 24,000 random rounds, the line named an unused link in 8, and some spark's chain had one in 76.

### For the owner to decide
- **Should overdue callers go ahead of the queue that's put first?** TICKET.md says that its callers are "called ahead of the other queues'", and README.md keeps the overdue ahead of them. The choice itself makes other queues overdue, so it wears off. With Pets first from the opening and the deputy off, Pets gets ten clerks in rounds 11 to 20, and then five to seven while its queue grows again. The chosen queue can even get less than its own share with no lunch, which never happens with Nobody first. With One chain, Crowds at 5 and Gardens first, round 99 served 2 of Gardens' 50. It still gained overall, turning away 47 by round 200 in place of 251. Such figures vary a little with the frame rate.
- **Should plans be allowed names that can't be told apart?** Keep accepts a lone zero-width space, which makes a plan and a row with no visible name. It also accepts "a b" with one space and again with two.
- **Should a tab whose save failed catch up with the others?** Fail to save a plan in one tab, make room, and keep a plan in a second tab. The first doesn't show that plan, and its next Keep isn't saved either. It does go on saying that saving failed.

### What I tried
- The proved rules, on the compiled JavaScript in Chromium, against a model that I wrote apart from the code: 150 days of 160 rounds, with random links, lunches, surges, crowds and first queues. Every call, short group and "gave way" sentence agreed, as did all 1,068 rows of Compare, queue by queue, and their Best marks.
- Each queue put first for 200 rounds, with One chain and Crowds at 4.5 and 5.
- Plans: emoji, accents, "Straße" and "STRASSE", markup and broken text in names; seven kinds of damaged save; storage that's full or denied; two tabs; and forgetting all four plans under an open table.
- A drag that's let go outside the hall, halos with long links and a lunch, and the table and preview on a phone's screen. Compare took 0.13 s with four plans, 100 crowded rounds and a queue first.
- I didn't try a real GPU, a real phone or any browser but Chromium.

## 2027-01-09, at 5c03870
A second review, of what the first left: the pointer, the keyboard, changes made in a pause, and long runs. It found two small bugs, and neither loses data or changes who is served. The code hasn't changed since the first, so its two bugs still stand.

### Bugs
**1. Cutting a link in a pause can split a halo in two, and leave one half with the whole group's sign.**
- Input: open the page, choose None before round 11, and draw Pets → Passports. Pause late in round 20, when one halo holds both queues and says "87 callers, 10 clerks". Cut the link, and wait a minute.
- Right answer: the same one halo, since README.md says that "Halos and their signs describe the latest round, even when the hall is paused". At the least, each halo's sign should be true of what it encloses.
- What it did: it showed two separate halos. The one round Passports had 41 callers and five clerks in it, and said "87 callers, 10 clerks". The one round Pets had a full queue and no sign. They stayed so until round 21 was called, which gave "42 callers, 5 clerks" and "50 callers, 5 clerks".
- This isn't the first review's bug 1, as the halo had finished fading in before the pause.

**2. Escape doesn't clear a preview once the manager has clicked anything outside the table.**
- Input: open the page, and keep the opening links as "A". Choose Pairs, press Compare, and choose A's row. Press Pause, and then Escape.
- Right answer: the dashes and crosses go. README.md says that "Clear, Escape, choosing the row again, another Compare and closing the table all clear the choice", and it expects the hall to be used meanwhile: "The marks follow the hall's links as they change."
- What it did: nothing, even after three presses. The preview stayed, with "A 2 new 6 to be cut". It stayed too after drawing a link or pressing Use in place of Pause. Escape works straight after choosing the row, and Clear still works.

### For the owner to decide
- **Should a door's sign count as its queue in a drag?** The panel says "Drag a queue to a desk", and the sign is the only thing on the floor with the queue's name. At the opening, drag the word "Pets" to the Taxes desk: no link is drawn, and Pets' sun moves to the Taxes door. A sign's inner half draws a link, and its outer half takes the nearest sun or moon. From the middle of each of the eight, three drags drew a link and five didn't, at both 1440 × 900 and a phone's 390 × 750. A mouse gets a hint beforehand, but a finger doesn't.
- **Should a halo's sign say which queues it counts?** Choose None, draw Pets → Parking, Pets → Gardens, Passports → Weddings and Passports → Taxes, and set Crowds to 5. At round 30 two halos of the same color cross each other. The sign for Parking, Gardens and Pets, "51 callers, 15 clerks", lies on top of the other halo's links, and can be read as belonging to either.

### What I tried
All of this was on the built page in Chromium, apart from the search for loops.
- 4,400 rounds at Fast, with random drags, lunches, surges, crowds, patterns, first queues, window sizes and the deputy. At each of 746 looks, the panel's counts added up and agreed with the door signs and the dial, and the halos' shortfalls added up to the chart's figure. Nothing panicked, and memory stayed near 6 MB.
- Doing things twice: a double click or double tap on Forget or on a link's token removes only one, and holding Enter on Forget forgets only one. Several changes to the plans in a row, with storage full, all stayed on the page.
- Crowds by arrow keys from end to end, Serve first's open list while the hall runs, choosing each row by its figures, and the preview on a phone held either way.
- Windows from 1 × 1 to 5120 × 2880, and back again.
- Stray loops in halos, with the measure in outlines.tests: six runs of about 300 rounds, each link from Pets with and without its lunch, and 400 random sets of links. There were none.
- I didn't check who is served or Compare's figures again, and I had no real GPU, real phone or other browser either.

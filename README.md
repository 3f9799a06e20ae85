# Who Can Get the Door

This is a simulation that shows how little cross-training it takes to keep queues short. A round town hall has eight departments, each with a door, a queue of callers and a desk of five clerks. One department is swamped while another dozes. You are the manager, and your budget pays for just ten second skills.

- A **link** is one of those second skills. With the link Pets → Taxes, the Taxes desk may also serve callers from the Pets queue. A desk always has its own skill.
- A **round** is one turn of the hall, in which each clerk is sent at most one caller. At the usual pace, one is called every 1.7 seconds.
- A **chain** is a run of links along which spare time passes in a round, as an idle desk frees a neighbor who frees another. A white spark runs along each chain, and a line in the panel tells of the longest.
- A **halo** is a red outline round a *short group*, which is a set of queues that have more callers than there are clerks to serve them. Its sign gives both numbers.

## Relieving a swamped queue
The hall is written in Stet, and needs a browser that has WebGPU. This example tries two links, keeps each set as a named *plan*, and compares them.

1. Run `stet run`, and open http://127.0.0.1:8080.
2. Press Pause within five seconds, before the deputy starts to draw links for you. A halo holds Pets and Housing, and says "29 callers, 10 clerks".
3. Drag the Pets sign to the Taxes desk. Before you let go, the hint says "2 more served this round". Type "Via Taxes" under Plans, and press Keep.
4. Click the new link to cut it, and drag the Pets sign to the Gardens desk. Keep that as "Via Gardens".
5. Press Pairs, to have a ready-made set of links as a rival, and then press Compare.

| Links | Served | Turned away | Still waiting | Average wait | Longest wait |
|-|-:|-:|-:|-:|-:|
| As it happened | 346 | 0 | 19 | 0.3 | 3 |
| Present links | 320 | 0 | 45 | 0.6 | 3 |
| Via Taxes | 355 | 0 | 10 | 0.2 | 2 |
| Via Gardens (Best) | 365 | 0 | 0 | 0.0 | 0 |
| No links | 300 | 0 | 65 | 0.9 | 4 |
| All 56 links | 365 | 0 | 0 | 0.0 | 0 |

Each row shows how the same 365 callers would have fared with one set of links, with waits counted in rounds. One link to the quiet Gardens desk leaves nobody waiting, just as all 56 would. Present links has the eight links of Pairs, which do worse than the hall's opening four did in As it happened.

These figures are for a pause in round 10, where every visit opens. Round 11 is called less than a second later, so you will probably see others. The halo's callers, the hint and the table's numbers all depend on the round in which you press Pause, and after round 10 a little on your screen's frame rate. Within those five seconds, the rows still rank the same way, and Via Gardens is still Best with nobody waiting. Once you've paused, it doesn't matter how long you take.

## What else you can do
- You can drag a link from either end, and all of a door's sign counts as its queue, including its overdue count. To call a drag off, bring it back to where it began.
- Drag the two suns and the moon round the street. A sun is a surge of callers, and the moon is a lull. Left alone they wander, and a rush hour comes about every three minutes.
- Click a desk to send it to lunch, and click again to call it back.
- Choose a queue under Serve first to put it first. Its door's sign gets a star.
- Try the patterns None, Pairs and One chain, each of which replaces all the links. The last two both cost eight. The chart compares your hall with two unseen ones that get the same callers, one with no links and one with all 56.
- Or just watch. A deputy draws and trades links until you change one yourself.

The panel also sets the size of the crowds, and has keyboard controls that give the same hint and move a surge to any door. The hall can be paused, slowed or hurried. Nothing but the plans is saved, so every visit starts from the same morning.

## The rules, and how sure they are
`stet prove` checks the rules under each heading "Proved", for every possible input. `stet test` tries the others on chosen and random cases, some of them in Chromium, though it doesn't check every rough timing or exception. The proofs stop short of the screen, so turning a drag, a click or the deputy's move into an order is only tested, and so is showing any answer in words or pictures.

### A round
A caller's *wait* is the number of rounds that have left them waiting, and they are *overdue* once it's ten or more. A queue's *own share* is what its own desk could serve, which is up to five callers, or none at lunch. The *favored* queue is the one that's chosen under Serve first, unless that's Nobody.

#### Proved
These hold for any links, lunches and queues, in the real hall, the unseen ones and Compare's replays. `Hall.run_round` in site/src/rules/hall.stet has them under the same numbers. The first four are the brief's.

1. **Nobody is sent to a clerk without the right skill,** or to a desk that's at lunch. No clerk is sent two callers.
2. **Each round serves as many callers as the links allow,** and working it out always ends.
3. **Callers of one kind go in arrival order.** Nobody is skipped or called twice.
4. **Every caller is counted exactly once,** as waiting, served or turned away. A caller is turned away only when 50 of their kind are already waiting.
5. **Overdue callers go first,** longest wait first, whatever their kind and even if their own desk is at lunch. None is left waiting if some shifting of clerks could have called them in place of someone who has waited less. Those behind them don't go first.
6. **The favored queue comes next,** and takes as many clerks as it can use, even while its own desk is at lunch. None of its callers is left waiting if some shifting of clerks could have called them without displacing anyone overdue. It can still get less than its own share when others are overdue.
7. **Favoring a queue never changes the total that a round serves** of the same callers. It does change who is left, so later rounds' totals may differ.
8. **Each desk's own share comes after those two,** and counts any who were called above. A queue can miss its share only in a round that calls someone overdue, or gives the favored queue more than its own. If two shares compete for a clerk, the longer queue gets it, give or take one caller. A share is about how many are served and not by whom, so a desk may turn to another queue while a chain covers for it.
9. **Spare clerks come last, and go to the longest queue that they can reach,** again give or take one caller. No clerk counts as spare who could have made up a share.
10. **A round names just the queues that gave way,** which are those that got less than their share. A queue gave way to the favored queue if it would have had more with Nobody first, and to overdue callers if it would have missed its share even then. Both may be true. Overdue callers are blamed only if one was called.
11. **Nobody is sent along a link while their own desk has an idle clerk.**
12. **No spare time is credited to a desk whose own callers were left waiting.**
13. **A caller took every link in each chain that a round reports.**
14. **Each short group really is short,** and everyone who's left waiting is in one.
15. **No group is larger than it has to be.** Without any one or more of its queues it would be less short, and it can't be divided into two that share no clerk.
16. **No two groups share a queue or a clerk,** and their shortfalls add up to the callers who are left.

It's also proved, in rules/advice.stet, that adding a link never lowers the number that a round can serve. The link's gain is the most that can be served with it, less the most without it.

#### Only tested
- Equal overdue waits may go either way, and today go clockwise from Passports.
- A queue that no open desk can serve just waits, and holds up nobody.
- It takes a lunch or a favored queue to make anyone overdue, and a favored queue can't keep another waiting for ever. With Nobody first, One chain, the largest crowds and any one desk at lunch, no wait passes 15 in the first 200 rounds.
- Favoring a queue never lowers the number served from it in that round, never raises another's, and leaves the short groups as they were.
- The panel's line says who gave way to whom, as in "Parking gave way to Passports", and gives both reasons if both are true. The line and the sparks keep to rules 12 and 13 and leave out no other chain. The line says that no desk had to cover only if no link was taken.
- The hint gives a link's gain for the latest round's callers, with the links and lunches as they are now.
- Over one run of 200 rounds, One chain gains at least nine tenths of what all 56 links do, and Pairs gains under two fifths.

### The hall as it runs
An *order* draws or cuts a link, starts or ends a lunch, adopts a pattern or a plan, or favors a queue.

#### Proved
These hold whatever is done to the hall. Start with `World` in site/src/world.stet.
- **The budget is always ten links, and the hall never has more.**
- **Only an order changes a link, a lunch or the favored queue, and it changes just what it names.** It changes no caller and nothing in the street. The hall opens with Nobody first, and a new choice replaces the old.
- **The only order that's refused is a link that the desk already has, or an eleventh,** and then nothing changes.
- **Each caller from the street comes to the hall and to both unseen halls exactly once,** at the same door.
- **The unseen halls are fair rivals.** They always have no links and all 56. They call as many rounds as the real hall, with its lunches and its favored queue, and each round records how many all three left waiting.
- **Each short group is given a halo of its own,** with just its queues, the gaps between them and the open desks that could serve them in that round. There's no other halo.

#### Only tested
- The street sends callers as its suns, moon and rush hour say, and rounds are called at the chosen pace.
- The deputy's links help, and don't depend on the window's shape.
- Each pattern has the links that it describes. That they fit the budget is also checked as the program runs.
- A choice under Serve first counts from the next round, and doesn't switch the deputy off. The star moves at once, while the line keeps to the choice that the latest round had.
- The figures on the floor are the hall's callers, who set out in order and reach the right clerks. That a called caller has a figure is also checked as the program runs.
- A caller who has been called counts as served at once, despite a later cut or lunch, and takes two to four seconds more to get there. Their link and their clerk stay until they're done.
- Halos and their signs describe the latest round, even in a pause. They take about half a round to fade in or out, or under a second in a pause, and may run together meanwhile. Each group then has one unbroken outline round just its queues and desks, with no hole beside a desk at lunch or under a long link.
- No order changes a halo before the next round, so it may run along a link that's been cut.
- The picture, the signs, the counts, the chart and the controls show what the hall has. A door's sign shows how many of its callers are overdue, and is its queue for the hint, a press and a drop in five sizes of window, even beside a sun.
- Serve first works by keyboard. It, the star and the overdue counts fit four sizes of phone screen.

### Plans and Compare
There's room for four plans. Keep saves the present links under a name, even if there are none. Use replaces the hall's links with a plan's, and Forget removes a plan.

Compare replays the latest rounds. Its rows are As it happened, Present links, each kept plan, No links and All 56 links. The last two also start from the real queues, so they may differ from the chart.

#### Proved
Start with site/src/rules/stretch.stet and site/src/plans.stet.
- **The hall remembers just its latest 100 rounds,** or all of them if there are fewer, as they really went.
- **A replay is exactly what the hall would have had with one set of links throughout.** It starts from the queues that the real hall had left just before those rounds, waits included. It gets every caller who came, even those who were turned away, and has each round's real lunches and favored queue. If the links never changed, it gives back the real rounds, call for call.
- **In every row and queue, those waiting at the start plus those who came equal served plus turned away plus still waiting.**
- **A queue has one wait for each caller who was served or is still waiting,** and an average is rounded to one decimal, with halves rounded up.
- **A row is marked Best just when it's Present links or a kept plan, and none of those has better figures.** Better means more served, then fewer turned away, then a lower longest wait. Ties are all marked.
- **Keep is refused just for a fifth plan, a bad name, a name in use or links already kept in any order,** and then nothing changes. Otherwise it adds that plan, and Forget removes only the one that it names.
- **A preview's new links are just those that the plan has and the hall lacks, and its cuts are the reverse.**

#### Only tested
- Each of a row's five figures is tested against a model that follows the callers one by one, so Best is only as sure as that. Both waits are a dash if there's nobody. The order in which links were drawn makes no difference.
- Keep gives the first of its four reasons that applies. A name has 1 to 20 characters after trimming spaces, counted as a reader would, so a flag or an accented letter is one.
- In deciding whether a name is empty or in use, Keep ignores case and invisible characters, and sees each run of spaces as one. The invisible ones are control characters and those that Unicode marks as ignorable, such as a zero-width space. The name is kept as it was typed. Other look-alikes are allowed, such as a Latin and a Cyrillic "a", or a blank Braille cell.
- Plans survive a reload, and changing the links never changes one. Saved plans are checked as they're read. If they can't be read, or any breaks these rules or the budget, the page says so and opens without them. Saved names that are blank or alike only by invisible characters or spacing still open.
- If saving fails the page says so, and the plan can still be used until a reload. Tabs share their plans, but one whose save failed may stay out of step until it's reloaded, and shows its warning meanwhile.
- The table holds still until the next Compare, while the hall carries on. A forgotten plan keeps its row and its preview until then.
- Choosing a row shows its figures for each queue. A kept plan's row also *previews* it on the floor, with new links dashed and those to be cut crossed out. The marks follow the hall's links as they change, and nobody walks along a previewed link.
- Clear, Escape, choosing the row again, another Compare and closing the table all clear the choice. Escape does so wherever the focus is, and leaves the table open. With no row chosen, it closes the table if the focus is in it.
- Keeping, forgetting, comparing and previewing change no caller, link, lunch or later arrival.
- The table is in the panel, and works by keyboard. While it's open on a phone, the hall shrinks so that the whole floor stays in sight, and the panel scrolls.

## The code
Everything is in site/src, apart from saved/, which records how plans are saved.
- rules/ has the whole-number rules, and knows nothing of time or pictures. There roster.stet shares out the clerks by the steps in shifting.stet, and chains.stet traces the chains that callers end up taking. The lemmas/ folders have the longer proofs.
- world.stet runs the rules in time. street.stet brings callers, crowd.stet walks them about, halos.stet gives each short group a layer, and hand.stet and deputy.stet give orders.
- plans.stet has the kept plans, and comparison.stet makes the table from rules/stretch.stet and rules/figures.stet.
- draw/ has the shaders, starting from scene.stet. There are no images, since every shape is cut out by a formula.
- app.stet, state.stet, planning.stet and ui/ are the page.
- Each .tests file is named for what it tests, and their shared helpers are in rules/helpers.tests and looking.tests. The spec functions and the tests' slow models resemble the code on purpose, and have to stay apart from it.

The page uses Stet's look, icons, toasts and tooltips, a floating panel for the hints, and extra/data_table for the comparison. It leaves out these parts.
- The chart's legend isn't a data table, because it's three fixed lines with nothing to sort or filter.
- widgets/dialog would cover the preview and lock the hall, and the table fits the panel without extra/panes.
- widgets/combobox isn't needed for Serve first's nine fixed choices, which a plain select shows in a phone's own picker.
- widgets/shortcuts isn't used, because every command is already a control in the panel, and Escape has to be heard even when a tooltip would take it.

# Who Can Get the Door

A round town hall has eight doors, eight queues and eight desks of five clerks. One department is swamped while another dozes, and the budget pays for just ten second skills. In each round the clerks shift along those links, so an idle desk frees a neighbor who frees another. A white spark shows the spare time running along the chain, and a halo encloses each group of queues that has too few clerks between them.

It's written in Stet, and needs a browser that has WebGPU.

    stet run      # serves it at http://127.0.0.1:8080
    stet test     # runs the tests, some of them in Chromium
    stet prove    # proves the rules

## What you can do
- **Drag from a queue to a desk** to train that desk. All of a door's sign counts as its queue, with its overdue count. A hint says how many more the latest round would have served with it. To call a drag off, bring it back to where it began. **Click a link** to cut it.
- **Drag the two suns and the moon** round the street. A sun is a surge and the moon is a lull. Left alone they wander, and a rush hour comes about every three minutes.
- **Click a desk** to send it to lunch, and again to call it back.
- **Put one queue first** with Serve first, in the panel. Its door's sign gets a star.
- **Try Pairs, and then One chain.** Both cost eight links. The chart compares your hall with two unseen ones that get the same callers, one with no links and one with all 56.
- **Keep up to four plans, and press Compare** to see how each would have done with the callers who really came.
- **Or just watch.** A deputy draws and trades links until you change one yourself.

The panel also sets the size of the crowds and has keyboard controls, which give the same hint and move a surge to any door. The hall can be paused, slowed or hurried.

## Who is served
A caller's wait is the number of rounds that have been called and left them waiting, and one whose wait is ten or more is **overdue**. A queue that gets its desk's five clerks is cleared before that, so it takes a lunch, or a queue that's put first, to bring it about.

Each round serves as many as the links allow, shifting clerks along chains wherever that helps. It chooses them in this order, and so do the two unseen halls:
1. **Overdue callers,** longest wait first, whatever their kind and whether or not their own desk is open. Equal waits may go either way, and today go clockwise from Passports. Those behind them don't go first.
2. **The queue that's put first,** if there is one. It takes as many clerks as it can use, from its own desk and the open desks that it's linked to, even while its own desk is at lunch.
3. **Each open desk's own share.** Its queue is brought up to five served, counting any who were called above. If too few clerks are left for all those shares, the longest queue goes first.
4. **The longest queue that a chain can reach** gets the spare clerks.

A queue that no open desk can serve just waits, and holds up nobody. A door's sign shows how many of its callers are overdue, and the panel's line about the round names each queue that got less than its own share. Neither that line nor a white spark credits spare time to a desk whose own callers were left waiting.

**Serve first** is Nobody or one of the eight queues. It starts at Nobody, and isn't saved.
- A new choice replaces the old, and counts from the next round. It changes no link, lunch or arrival, and doesn't switch the deputy off. Patterns, plans, lunches and the deputy leave it alone.
- Overdue callers go ahead of the chosen queue, so that it can't keep another waiting for ever.
- A queue that got less than its share "gave way to Passports" if the same round would have served more of it with Nobody first. It "gave way to overdue callers" if it would have had less than its share even then. If both are true, the line says both.

## Plans, and comparing them
A **plan** is a named set of links, and there's room for four.
- **Keep** saves the present links under a name of 1 to 20 characters, after trimming spaces. A fifth plan, a bad name, a name in use (ignoring case) or links already kept (in any order) is refused, with the first of those reasons that applies.
  - In deciding whether a name is empty or in use, Keep sees it without its invisible characters, and with each run of spaces as one. Those are the characters that Unicode marks as ignorable, such as a zero-width space, and control characters. The name itself is kept as it was typed.
  - Other look-alikes are allowed, such as a Latin and a Cyrillic "a", or a blank Braille cell.
- **Use** replaces the hall's links with a plan's, as a pattern does, and **Forget** removes a plan. Changing the links never changes a kept plan.
- Plans survive a reload. If the saved ones can't be read, or any of them breaks these rules or the budget, the page says so and opens without them. It also says so if saving fails. Saved names that are blank or alike only by their invisible characters or spacing still open.

**Compare** replays the latest 100 rounds, or all of them if there are fewer. A replay starts from the queues that the real hall had left just before them, waits included. It gets every caller who came before each of those rounds, even those who were turned away, and has each round's real lunches and the queue that was really put first. It holds one set of links throughout, and follows all the hall's rules.
- The rows are As it happened, Present links, each kept plan, No links and All 56 links. The last two also start from the real queues, so they may differ from the chart.
- Each gives served, turned away, still waiting, average wait and longest wait. Both waits take in everyone who was served in the stretch or is still waiting, and are a dash if there's nobody. The average has one decimal, with halves rounded up.
- The best of Present links and the kept plans is marked: most served, then fewest turned away, then the lowest longest wait. Ties are all marked.
- The table holds still until the next Compare, while the hall carries on.
- **Choose a row** to see its figures for each queue. A kept plan's row also previews it on the floor, marking the links that would be new and those that would be cut, until the choice is cleared. Nobody walks along a previewed link.
- Keeping, forgetting, comparing and previewing change no caller, link, lunch or later arrival.

## The rules
The proofs stop short of the screen. Turning a drag, a click or the deputy's move into an order is only tested, and so is showing any answer in words or pictures.

These are proved of every round, for any links, lunches and queues, and whichever queue is put first. Start with `Hall.run_round` in site/src/rules, where that queue is called `favored`.
- **Nobody is sent to a clerk without the right skill,** or to a desk that's at lunch. No clerk is sent two callers in a round.
- **Each round serves as many callers as the links allow.** No other way of sharing out the clerks serves more, and working it out always ends.
- **Callers of one kind go in arrival order.** They join at the back and are called from the front, and nobody is skipped or called twice.
- **Every caller is counted exactly once,** as waiting, served or turned away. A caller is turned away only when 50 of their kind are already waiting.
- **Overdue callers go first.** None is left waiting if some shifting of clerks could have called them in place of someone who has waited less.
- **The queue that's put first comes next.** None of its callers is left waiting if some shifting of clerks could have called them, without displacing anyone overdue. So it can still get less than its own share when others are overdue.
- **Putting a queue first never changes the total that a round serves,** given the same callers waiting. It does change who is left, so later rounds' totals may differ.
- **Each desk's own share comes after those two.** A queue can miss its share only in a round that calls someone overdue, or gives the queue that's put first more than its own share. If two shares compete for a clerk, the longer queue gets it, give or take one caller.
- **Spare clerks come last, and go to the longest queue that a chain can reach,** again give or take one caller. No clerk counts as spare who could have made up a queue's share.
- **A round names just the queues that got less than their share, and who they gave way to,** as "Who is served" describes. It blames overdue callers only if one was called.
- **Nobody is sent along a link while their own desk has an idle clerk.**
- **No spare time is credited to a desk whose own callers were left waiting.**
- **The round sent a caller along every link in each chain that it reports.** Turning those chains into sparks and the line is only tested, and so is that none is left out.
- **Each group that's reported as short really has more callers than clerks who could serve them,** and everyone who's left waiting is in such a group.
- **No group is larger than it has to be.** Without any one or more of its queues it would be less short, and it can't be divided into two that share no clerk.
- **No two groups share a queue or a clerk,** and their shortfalls add up to the callers who are left.
- **Adding a link never lowers the number that a round can serve.** Its gain is the most that can be served with it, less the most without it. The hint takes the latest round's callers, but the links and lunches as they are now.

These are proved of the world that the page runs, whatever is done to it. Start with `World` in site/src/world.stet.
- **The hall's budget is always ten links, and it never has more.**
- **Only an order changes a link, a lunch or the queue that's put first, and it changes just what it names.** It changes no caller and nothing in the street. The hall opens with Nobody first.
- **The only order that's refused is a link that the desk already has, or an eleventh,** and then nothing changes.
- **Each caller from the street comes to the hall and to both unseen halls exactly once,** at the same door. How many the street sends, and how often a round is called, are only tested.
- **The unseen halls are fair rivals.** One has no links and the other has all 56. They call as many rounds as the real hall, with its lunches and the same queue first, and each round records how many all three left waiting.
- **Each short group is given a halo of its own,** with just its queues, the gaps between them and the open desks that could serve them in that round. There's no other halo, and every queue that a round leaves waiting is given to one. That the outlines fade in and hold just those things is only tested.

These are proved of plans and of comparing them. Start with site/src/rules/stretch.stet.
- **The world remembers just its latest 100 rounds,** or all of them if there are fewer, as they really went.
- **A replay is exactly what the hall would have had with those links,** from the same queues, callers and lunches, and with each round's real choice of first queue. If the links never changed, replaying them gives back the real rounds, call for call. That it doesn't matter in which order they were drawn is only tested.
- **In every row and queue, those waiting at the start plus those who came equal served plus turned away plus still waiting.** Only that sum is proved. That each of a row's five figures is right for its links is tested, against a model that follows the callers one by one.
- **A queue has one wait for each caller who was served or is still waiting,** and an average has its halves rounded up. The waits themselves are only tested.
- **A row is marked Best just when it's Present links or a kept plan, and none of those has better figures.** So the mark is only as sure as those tested figures.
- **Keep is refused just for a fifth plan, a bad name, a name in use or links already kept,** and then nothing changes. Otherwise it adds that plan, and Forget removes only the one that it names. What counts as a bad name or as the same name, and which reason is given, are only tested.
- **A preview's new links are just those that the plan has and the hall lacks, and its cuts are the reverse.**

These are checked as it runs, and tested:
- Saved plans keep to the rules and the budget, or else none of them is read.
- A pattern's links fit the budget. Each of the three is tested, along with which links it has.
- A caller who is called has a figure in their queue.

These are only tested:
- With Nobody first, 200 rounds of a crowded day with a lunch have the calls, chains and lines that they had before there was a choice.
- Putting a queue first never lowers the number served from it in that round, never raises another's, and leaves the short groups as they were.
- Serve first works by keyboard, leaves the deputy on and is forgotten on a reload. It and the star fit four sizes of phone screen.
- While nobody is overdue or put first, a round uses the same clerks as it did before there were overdue callers, and its chains take the same spare time to the same queues. The tests keep a copy of that plan.
- With Nobody first and no lunch, a full queue never becomes overdue. With Nobody first, One chain, the largest crowds and any one desk at lunch, no wait passes 15 in the first 200 rounds.
- Keeping, forgetting, comparing and previewing leave the hall as it is in a tab where nobody did those. The table holds still, plans survive a reload, and a failed save is reported.
- In five sizes of window, a door's sign is its queue for the hint, a press and a drop, even with a sun beside it.
- One Escape clears the choice from every stop of Tab, and leaves the table open.
- The table works by keyboard, and on four sizes of phone screen it leaves the whole floor in sight.
- A second into any pause, each short group has one unbroken outline, round just its queues and desks. No order changes an outline before the next round.
- A halo round the whole hall has no hole beside a desk at lunch, and a link of any length leaves none between itself and the desks under it.
- The line and the sparks name only links that the round sent a caller along, and the line says that no desk had to cover only if no link was taken.
- The figures on the floor are the hall's callers, set out in order, and reach the right clerks.
- The picture and the page: doors, queues, links, clerks, halos, sparks, surges, signs, counts, the line about the round, the chart and the controls. The overdue counts are checked to fit four sizes of phone screen.
- The street's demand, and that the deputy's links help and don't depend on the window's shape.
- Over one run of 200 rounds, one chain gains at least nine tenths of what all 56 links do, and pairs gain under two fifths.

## Where the brief was silent
- A desk always has its own skill.
- A desk's own share is about how many are served, and not by whom. It may turn to another queue while some of its own callers wait, as long as a chain covers for it.
- A caller who has been called is served, despite a later cut or lunch. They count as served at once, and take two to four seconds more to get there. Their link and their clerk stay until they're done.
- The star moves as soon as a queue is chosen, while the line about the round keeps to the choice that the latest round had.
- Halos and their signs describe the latest round, even when the hall is paused. They take about half a round to fade in or out, or under a second in a pause, and may run together meanwhile. A change of links or lunches leaves them as they are until the next round, so a halo may run along a link that's been cut.
- A name's characters are those that a reader would count, so a flag or an accented letter is one. A plan may have no links.
- A plan that couldn't be saved can still be used until the page is reloaded. Tabs share their plans, but a tab whose save failed may stay out of step with the others until it's reloaded. It shows its warning meanwhile.
- A preview's new links are dashed, and those to be cut are crossed out. The marks follow the hall's links as they change. A plan that's forgotten keeps its row, and its preview, until the next Compare.
- Clear, Escape, choosing the row again, another Compare and closing the table all clear the choice. Escape does so wherever the focus is. With no row chosen, it closes the table if the focus is in it.
- The table is in the panel. While it's open on a phone, the hall shrinks and stays in sight, and the panel scrolls.
- Nothing but the plans is saved, so every visit starts from the same morning. A pattern replaces all the links.

## The code
Everything is in site/src, apart from saved/, which records how plans are saved.
- rules/ has the whole-number rules and their proofs, and knows nothing of time or pictures. There roster.stet shares out the clerks, and tracing.stet finds the chains that they end up making.
- world.stet runs them in time. street.stet brings callers, crowd.stet walks them about, halos.stet gives each short group a layer, and hand.stet and deputy.stet give orders.
- plans.stet has the kept plans, and comparison.stet makes the table from rules/stretch.stet and rules/figures.stet.
- The lemmas/ folders have the longer proofs, out of the code's way.
- draw/ has the shaders, starting from scene.stet. There are no images, since every shape is cut out by a formula.
- app.stet, state.stet, planning.stet and ui/ are the page.

The page uses Stet's look, icons, toasts and tooltips, a floating panel for the hints, and extra/data_table for the comparison. The chart's legend isn't a data table, because it's three fixed lines with nothing to sort or filter. It leaves out widgets/dialog, because a modal sheet would cover the preview and lock the hall, extra/panes, because the table fits the panel as it is, widgets/combobox, because Serve first has nine fixed choices that a plain select shows in a phone's own picker, and widgets/shortcuts, because every command is already a control in the panel, and Escape has to be heard even when a tooltip would take it.

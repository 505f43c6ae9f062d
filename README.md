# The Misses Become the Bridge

A hundred small robots have to cross a canyon that's too wide to jump. You launch them in volleys of ten. Those that fall short link arms, and the next volley rolls out over them. Once there's a route, the rest walk over, and the bridge unpicks itself from behind and climbs out after them.

The game is a web page that draws on a 2D canvas, and it's written in Stet. Running it needs Node 22.15 or later, and testing it needs Chromium too.

    stet run --watch      # serves it at http://127.0.0.1:8080
    stet test --scripts   # runs the tests
    stet prove            # proves the claims
    stet release          # writes the site to site/dist

## A first game

The page opens in First Gap. These three volleys win it. For each one, set the sliders, press Launch, and wait until the bridge has stopped swaying.

| Angle | Strength | Spread | What the page then says |
|-|-|-|-|
| 45 | 97 | 10 | The bridge needs an end on this side. Drag to aim a volley at the near lip. 9 volleys left. |
| 45 | 37 | 15 | Land robots on top of the bridge, and they'll roll to its end. 8 volleys left. |
| 15 | 69 | 25 | There's a route! The robots in line are crossing. |

The bridge then unpicks itself, and the result is "All hundred across!" with three stars.

## The rules

### Aiming and launching

1. You aim by dragging on the picture, with the sliders or with the arrow keys, and W and S set the spread. Space always launches, so use Enter to press another button. `?` opens the help, which has the other keys and can play a solution for you. Keys do nothing behind a dialog.
2. A volley is the next ten robots in line, or all that are left. A short volley is spread evenly from a full one's shortest throw to its longest, and takes as long to launch. A lone robot goes at the strength that's set, whatever the spread, so it goes where you click.
3. The forecast has a mark for each robot that will be thrown, where it will first meet something if nothing moves. A dot means rock or the bridge, and a red cross means the river.
4. There are five canyons. No throw can reach a far ledge directly, but all hundred can cross each canyon within its par.

### The robots

5. The robots that are waiting, linked, across and fallen always total one hundred. A loose robot counts as waiting, whether it's in line, in the air or climbing over. One that's across or fallen stays so, unless you take back or start over.
6. A robot has two hands, and each holds at most one thing, which is rock or another linked robot. Every linked robot is connected to rock by a chain of grips.
7. A robot may leave the bridge if, and only if, all the others would remain connected to rock. It may open one hand, and keep the other's grip, if and only if everyone would.
8. A robot leaves the bridge only if a tear cuts it off from rock, you call it back, or it volunteers.
9. A robot that brushes rock or the side of a linked one grabs hold. One that lands on top of the bridge bounces or rolls on, and grabs hold at the end or after about two seconds, if it's still within reach. Nobody grabs, arrives or falls from a distance.
10. An arm turns amber and then red under load, and a hand that bears more than 120 robots' weight tears open at once. That robot can't grab again for a third of a second. Any that are cut off from rock let go of each other, and fall separately.
11. When two parts of the bridge touch, a robot gives up a grip that can be spared to join them. That never opens another gap.
12. Only a loose robot is lost to the river. One that's holding on can be dipped in it.
13. A loose robot whose middle is past the far lip, and above the ledge, never takes hold. If it meets the ledge or a linked robot there, it's across, even without a route. One that took hold over the gap, and was then carried past the lip, stays linked.

### Crossing

14. There's a route when grips and rocks lead from the near rock to the far one. The robots in line then cross by the shortest way. If the route breaks while some are still in line, you aim again.
15. Nobody volunteers until there has been a route and the line is empty. So if there's never a route, those on the far wall stay there.
16. A volunteer has a way to the far rock, and its leaving takes away nobody else's, whether they're linked or climbing. Nobody in the bridge has a longer way than the volunteer, except as the next rule allows.
17. A bridge of more than forty is heavy, and would tear if it swung from the far wall. So it thins itself before it lets go of the near wall: those on its shortest routes may stay behind, and no volunteer breaks the route unless everyone who could go is on one of those. Before each robot leaves, a heavy bridge waits for its swaying to die down, but for no more than a second.
18. Every game comes to an end. By then nobody is waiting, and if there has been a route, nobody with a way to the far rock is still hanging, even after a tear.

### Stars and records

19. Each canyon has three stars: one for making a route, one for getting all hundred across, and one for making a route within par, without hints. Par counts the volleys up to the first route, so mending a broken one doesn't cost that star. The volleys that are shown count them all.
20. The browser keeps your best score in each canyon as soon as nobody is left to move, and the page warns you if it can't. The better score has more stars, or else more across, or else fewer volleys in all. A record that doesn't say when its route was made has all of its volleys counted against par.

### Taking back and setting aside

21. Z takes back the latest volley or call, one at a time, each to exactly the game before it.
22. Starting over, choosing another canyon or watching a solution sets your game aside, if it has a volley and isn't over. Until you next launch, the page says so, and Z or "Back to your game" ends any watching and returns to it just as you left it, with its aim, its steps to take back and its mark for hints.
23. A watched solution never becomes your game, is never set aside and earns no record.

### Calling a robot back

24. Whenever you could launch and somebody is linked, "Call back" or C lets you choose a robot. The next click or tap on the picture doesn't aim, but chooses the linked robot whose middle is nearest, within 24 pixels. That ends the choosing, and so does Escape, or the button or C again.
25. While you choose, every linked robot is in sight. If one is even partly outside the picture, the view widens to take it in until the choosing ends.
26. The robot is back in line at once, from anywhere in the canyon, and is launched like any other. The call itself moves nobody else and leaves the aim alone, and the bridge then settles. Calls are unlimited, aren't volleys and cost no star.
27. A call is refused if there's no linked robot there, if rule 7 forbids it, or if the bridge has torn since the choosing began and robots are still in the air. No other robot is taken in place of the nearest. A refusal changes nothing, and the page says why until you press Escape, choose again or do something in rule 33.

### Hints

28. Whenever you could launch, Hint or H looks for a volley that suits your bridge. Once the bridge is at rest, the hint sets the three sliders, and never launches. If nothing that it tries helps, it says so and leaves the aim alone. Asking doesn't affect the bridge, the steps to take back or a game that's set aside.
29. A hint looks ahead until its volley makes a route, or else until the bridge is at rest again. In place of the forecast, it outlines the linked robots as they'll be then, and it says how many more will have fallen by then. If you launch it, that comes true.
30. A volley helps if it makes a route, or if it narrows the gap by at least a robot's radius and isn't the last. The gap is the shortest straight line between the two sides, where a side is its cliff and the linked robots that have a way to it. A hint prefers a route, then the fewest falls, then a volley that hangs nobody more from the fang, where they'd block later throws, and then the narrowest gap.
31. The search tries up to 120 volleys in a worker, and stops early at a route where nobody falls. The same bridge always gets the same hint, and asking again before the game has changed answers at once.
32. A game is marked "with hints" when a volley is suggested before its first route, whether or not you use it. An ended search, one that finds nothing and a hint after the first route are free. Taking back doesn't remove the mark, but a new game has none, so you may note a hint, start over and use it unmarked.

### What the page drops, and what it shows

33. Changing the aim, launching, calling a robot back, taking back, starting over, choosing a canyon or watching a solution drops any hint, search, choosing or refusal. So does a bridge that sags into a route, and the answer to a dropped search is ignored. Asking for a hint ends the choosing or the refusal. Starting to choose ends a search, so that the aim can't move meanwhile, but leaves a hint that's already on show.
34. When a tear puts robots in the air and no volley is away, the page says "The bridge has torn!" until you can aim again or there's a route. That goes in front of any words about a call or a hint.
35. The picture comes back by itself when the browser resets its graphics. The page's words, including its warnings, have a contrast of at least 4.5 to 1 with their CSS backgrounds.

## What's proved, and what's only tested

`stet prove` proves the following for every game, whatever is aimed and whenever. The numbers are those of the rules.

- **The robots.** The counts, the grips and who may let go are proved (5 to 8), and so is the agreement between what each robot is doing and how it's counted. An overloaded hand is proved to open within the tick (10), and no loose robot takes hold above the far ledge (13). Working out the loads and the places is only tested.
- **Routes.** The search for routes is proved to find a way just when there is one, to count the steps of the shortest, and to have a next step that's nearer. A game counts as having made a route just when it has had one, once some tick's grabbing and tearing were done (14). The climbing is only tested.
- **The rescue.** The limits on when a robot may volunteer, and on which one, are proved (15 to 17), and so is who can be left when a game is over (18). These proofs are about grips and not weight, so they stop short of rescuing as many as possible. That someone does volunteer, that a heavy bridge pauses, that bridges are rescued whole and that a game ends are only tested.
- **Volleys.** The forecast is proved to have a mark for each robot in line, up to ten (3), and only a launch sends a volley away, so a tear can't be taken for one (34). That a launch throws just those robots and counts as one volley is only tested.
- **Stars.** The par star, the volleys that count toward it and which of two scores is kept are proved (19 and 20). The other two stars, adding them up, and saving and reading a record are only tested.
- **Setting aside.** When a game is set aside, that it comes back as it was, and that a watched one never becomes yours or gives a score are proved (22 and 23).
- **Calls.** It's proved that a call is carried out only when you could launch and rule 7 allows it, that it puts just that robot in line and leaves alone the aim and all that the stars go by (26), that a refusal changes nothing else (27), and that taking a call back straight away gives exactly the game before it. Any other taking back (21), which robot a click finds and which reason a refusal gives are only tested.
- **Hints.** A hint on show is proved to have been worked out for the launcher's volley and this very bridge, at rest, and asking is proved to leave alone the bridge, the steps and any game that's set aside (28). A hint never spends the last of the line unless it foresees a route (30). The mark is proved too (32). A route, or any action on rule 33's list, is proved to drop a hint, a search or the choosing, and a late answer to be ignored. Finding hints, how good they are and that they come true are only tested.

Everything else is only tested, including all of the physics and all that the page does, says and draws. The tests play drawn games of many kinds, and a referee checks each tick against the one before, with a search of its own. The proofs are about functions that return. Indexes and sums that aren't proved safe are checked at run time, as is the rule that only a waiting robot arrives or falls.

## Known limits and measured rates

- A reload discards a game in progress, and one that's set aside, without asking. Your stars are kept.
- A call that's allowed can still tear the bridge and drop others, with no warning. Z restores them.
- The game doesn't wait for a call once the line is empty. To make one, close the result and take back the last volley.
- If the worker's script can't be loaded, the page searches for a hint itself, and stands still meanwhile.
- In a window as small as 540 by 360, the top of the result is cut off. On a desktop, the warning that nothing could be saved covers some of the controls until it's dismissed.
- Stet's pages are experimental, and this one has only been tried in Chromium. Nobody has listened to the sound.

**A bridge can tear during its own rescue.** That's rare, and happens to bridges that hold nearly the whole crew. In High Road, a hand that's near its limit can give way as those at the back leave and shift their load, which a pause doesn't prevent. That often costs one robot, but can bring down much of the bridge. In Long Drop and The Fang, the last forty can let go of the near wall, swing, and tear off the far one.

The table counts games with a route, whose last one or two volleys were drawn near those of a known bridge. The last two bridges were picked because they tear, so their rows don't say how often a player will meet one.

| Drawn near | Games | Games that lost robots who had a way across | Robots lost |
|-|-|-|-|
| The five solutions | 2,419 | 0 | |
| Two heavy bridges in Long Drop | 1,672 | 0 | |
| Three strained bridges in High Road | 1,307 | 3 | 1 |
| One that swings off in Long Drop | 990 | 560 | 2 to 39 |
| One that swings off in The Fang | 720 | 59 | 11 to 29 |

**Hints don't always win.** Of 200 games in each canyon that began with one to three volleys aimed anywhere, following the hints made a route in this many:

| First Gap | The Needle | High Road | Long Drop | The Fang | Overall |
|-|-|-|-|-|-|
| 198 | 200 | 194 | 199 | 174 | 96.5% |

**Some things take time.** In Chromium on a desktop, a hint took under three seconds for 30 linked robots, and eight for 90. The heavy bridges in the tests unpick in under a minute, and most in about half that.

These commands measure the two tables again:

    stet build slow/tear_rates.stet && tmp/tear_rates   # takes about four minutes
    stet build slow/hint_rates.stet && tmp/hint_rates   # takes about eight

## Finding your way in the code

The program is in site/src.

| Part | Files |
|-|-|
| Who holds what, and who can reach what | grips, chains, crew, ways, routes and lemmas/ |
| The simulation, which has no randomness | game runs physics, flight, hands, joining, climbing, unpicking and calls on a world. |
| The canyons and the launcher | canyon, rock, aim, forecast and plans |
| Hints | search proposes a volley, outlook plays it ahead, gap measures it, and hint has the answer. |
| What the player can do | attempt has a game and its steps, and sitting and sitting/ have the player's actions. |
| The page | session has the state, advice the words, and score and records the stars. app, controls, help, result and stage are the views, and keys and pointer take the input. |
| The picture and the sound | frames runs the loops, layers orders the painting, camera fits the view, picture/ draws, and sound plays the notes. |

The tests of x.stet are beside it, in x.tests. Those that play a feature across the whole page are in page/, and the scripts in the project's test/ folder try what only a real browser shows. Shared helpers are in support/, or in x.fakes if they reach inside that module.

The solutions in plans.stet, the bridges in support/volleys.stet and the figures recorded in the tests all depend on the exact physics and rocks. After a change to either, find new ones and measure both tables again. Measure the hints' table after a change to search.stet too.

The page uses Stet's look, icons, dialog, tooltips, shortcuts and undo. It leaves out extra/gestures, since aiming needs the place where one pointer is, and there's nothing to pan or zoom. It leaves out toasts too, since the notice of a game that's set aside has to show for just as long as that's so.

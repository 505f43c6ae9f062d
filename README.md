# The Misses Become the Bridge

A hundred small robots have to cross a canyon that's too wide to jump. You launch them ten at a time. Those that fall short link arms, and the next volley rolls out over them. Once there's a route, the rest walk over, and the bridge unpicks itself from behind and climbs out after them.

It's a web page that draws on a 2D canvas, written in Stet. Stet's pages are experimental, and this one has only been tried in Chromium. In a window of 540 by 360 the result's headline is cut off, which the owner accepts.

    stet run --watch    # serves it at http://127.0.0.1:8080, and needs Node 22.15 or later
    stet test           # the page's tests need Chromium, and so do those that --scripts adds
    stet prove
    stet release        # writes the site to site/dist

## How to play

Drag on the picture to aim, or set the angle, strength and spread with the sliders, and press Launch. There's a mark for each robot that will be thrown, where it will first meet something if nothing moves. A dot means rock or the bridge, and a red cross the river. Arms turn amber and then red before they let go.

The arrow keys aim, W and S set the spread, and Z takes back the latest volley or call. Space always launches, so use Enter to press another button. `?` opens the help, which has the other keys and can play a solution for you. Keys do nothing behind a dialog.

Starting over, choosing another canyon or watching a solution sets your game aside, if it has a volley and isn't over. Until you next launch, the page says so, and Z or "Back to your game" returns to it just as you left it, and ends any watching. A watched solution is never set aside.

There are five canyons, each with three stars to earn: for making a route, for getting all hundred across, and for making a route within par, without hints. Par counts the volleys up to the first route, so mending a broken one doesn't cost that star. The volleys shown, and a tie between records, count them all. A record that doesn't say when its route was made has all of its volleys counted against par. The browser keeps your best score in each, as soon as nobody is left to move. If it can't, the page warns you. A reload discards a game in progress, and one that's set aside.

## Calling a robot back

Whenever you could launch and somebody is linked, "Call back" or C lets you choose a robot. The next click or tap on the picture doesn't aim. It chooses the linked robot whose middle is nearest, within 24 pixels, and ends the choosing. So does the button or C again, Escape, or anything that ends the search for a hint.

While you choose, every linked robot is in sight. If one is even partly outside the picture, the view widens to take it in, and the usual view returns when the choosing ends.

The robot lets go and is back in line at once, from anywhere in the canyon. It's launched like any other, so the last volley may be short. The bridge then settles, which can tear it even though the call was allowed, and the aim stays as it was. The game doesn't wait for a call once the line is empty. Calls are unlimited, aren't volleys and cost no star. Z takes them back one at a time, each to exactly the game before it.

A short volley of two to nine is spread evenly from a full one's shortest throw to its longest. A lone robot goes at the strength that's set, whatever the spread, so it goes where you click. The marks and the hints allow for both.

A call is refused if there's no linked robot there, if others would be cut off from rock without that one, or if the bridge has torn since the choosing began and robots are still in the air. That changes nothing, and the page says why until you do something else. It never takes another robot in place of the nearest.

When a tear puts robots in the air, and no volley is away, the page says "The bridge has torn!" until you can aim again or there's a route. That goes in front of anything that it was saying about a call or a hint.

Choosing ends a search for a hint, so that the aim can't move meanwhile, and asking for a hint ends the choosing. A hint that's already on show stays until a call is carried out.

## Hints

Whenever you could launch, Hint or H looks for a volley that suits the bridge that you've built. Once the bridge is at rest, it sets the three sliders, and never launches. It looks ahead until that volley makes a route, or else until the bridge is at rest again. It outlines the linked robots as they'll be then, in place of the forecast, and says how many more will have fallen by then, so any who fall after the route aren't counted. If nothing that it tries helps, it says so and leaves the aim alone. The same bridge always gets the same hint, and asking again before the game has changed answers at once.

A volley helps if it makes a route, or if it narrows the gap by at least a robot's radius and isn't the last. **The gap** is the shortest straight line between the two sides, where a side is its cliff and the linked robots that have a way to it. Of the volleys that help, a hint prefers a route, and then the fewest falls. After that it prefers one that hangs nobody more from the fang, since they'd block later throws, and then the narrowest gap.

It tries up to 120 volleys, in a worker, and stops early at a route where nobody falls. In Chromium on a desktop that took under three seconds for 30 linked robots, and eight for 90. If the worker's script can't be loaded, the page does the search itself, and stands still meanwhile.

Hints don't always win. Of 200 games in each canyon that began with one to three volleys aimed anywhere, following them made a route in this many:

| First Gap | The Needle | High Road | Long Drop | The Fang | Overall |
|-|-|-|-|-|-|
| 198 | 200 | 194 | 199 | 174 | 96.5% |

`stet build slow/hint_rates.stet && tmp/hint_rates` measures that again, in about eight minutes.

Changing the aim, launching, calling a robot back, taking back, starting over, choosing another canyon or watching a solution clears the hint, or ends the search for one. So does a bridge that sags into a route. Asking doesn't discard a game that's set aside.

Once a volley has been suggested before a game's first route, that game is marked "with hints" and can't earn the par star, whether or not you use the volley. An ended search, one that finds nothing and a hint after the first route are free. The mark stays when volleys are taken back, and is set aside and brought back with its game. Start over begins an unmarked one, so you may note a hint, start over and use it unmarked. A marked game with no volley isn't set aside, any more than an unmarked one is.

## The rules that it keeps

**These are proved of the crew** (site/src/crew.stet), which is the only record of who holds what:

- The robots that are waiting, linked, across and fallen always total one hundred. A loose robot counts as waiting, whether it's in line, in the air or climbing over.
- A robot has two hands, and each holds at most one thing, which is rock or another linked robot.
- Every linked robot is connected to rock by a chain of grips.
- A robot may leave the bridge if, and only if, all the others would remain connected to rock.
- A linked robot may open one hand if, and only if, everyone would remain connected to rock. Its other hand keeps its grip.

**These are proved of every tick, launch and call** (game.stet), whatever is aimed and whenever:

- A robot that's across or fallen stays so. Taking back a volley or starting over puts another game in this one's place, which is only tested.
- What each body is doing, such as flying or holding on, agrees with how the crew counts it.
- A hand that the physics loads with more than the limit, which is 120 robots' weight, is open by the end of that tick. Working out the loads is only tested.
- No loose robot takes hold above the far ledge. Telling whether it's there, and that it's across once it meets the ledge or a linked robot, are only tested.
- A robot leaves the bridge only if overloaded hands have cut it off from rock, the player calls it back, or it volunteers. Nobody volunteers until there has been a route and the line is empty.
- A game counts as having made a route if, and only if, grips and rocks have led from the near rock to the far one, once some tick's grabbing and tearing were done.
- The volleys that count against par are just those launched before the first route. That each launch counts as one volley is only tested.
- Only a launch sends a volley away, so a tear while you're aiming can't be taken for one. What the page says of each is only tested.
- When a game is over, nobody is still waiting. If it had a route, nobody with a way to the far rock is still hanging. That a game does come to an end is only tested.

**These are proved of the routes and the unpicking** (routes.stet and unpicking.stet):

- The search finds a way from a place just when there is one, and counts the steps of the shortest. From any such place short of the goal, there's a next step that's nearer.
- A robot that volunteers as the bridge unpicks has a way to the far rock. Its leaving takes away nobody else's, whether they're linked or climbing. That someone does volunteer is only tested.
- Nobody in the bridge has a longer way than the volunteer, except that while more than forty are linked, those on a shortest route may stay behind.
- While more than forty are linked, a volunteer never breaks the route, unless everyone who could go is on a shortest one.

That stops short of rescuing as many as possible. The proofs are about grips and not weight, so a bridge can still tear as it unpicks. That a heavy bridge pauses, and that drawn bridges, light and heavy, are rescued whole, is only tested.

**The bridges that still tear** during their rescue are rare, and hold nearly the whole crew. The owner accepts both kinds. Whoever still has a way across after a tear climbs out.

- In High Road, a hand may already be near its limit as the bridge begins to unpick. When those at the back leave, their share of the load goes to others, and a pause doesn't change that. It often costs just one robot, but can bring down most of the bridge.
- In Long Drop and The Fang, a bridge may bear that until only forty are linked. Those then let go of the near wall, swing, and tear off the far one.

These are the games with a route that lost robots who had a way across, when the last one or two volleys were drawn near those of a known bridge. The last two rows were picked because they tear, so they don't say how often a player will meet one.

| Drawn near | Games | Lost robots | How many |
|-|-|-|-|
| The five solutions | 2,419 | 0 | |
| Two heavy bridges in Long Drop | 1,672 | 0 | |
| Three strained bridges in High Road | 1,307 | 3 | 1 |
| One that swings off in Long Drop | 990 | 560 | 2 to 39 |
| One that swings off in The Fang | 720 | 59 | 11 to 29 |

`stet build slow/tear_rates.stet && tmp/tear_rates` measures that again, in about four minutes.

**These are proved of setting a game aside** (sitting.stet):

- Starting over, choosing a canyon or watching a solution sets the player's game aside just when it has a volley and isn't over. It stays as it was, with its aim and its earlier volleys and calls, until the player returns to it or launches.
- Taking back returns to exactly that game, and ends any watching. That it then plays on as if it had never been left is tested too.
- A watched solution never becomes the player's game, and never gives a score to save.

That the buttons and keys do these things, and what the page says of them, is only tested.

**These are proved of calls** (game.stet and sitting.stet):

- A robot is called back only when a volley could be launched and all the others would remain connected to rock. It's in line at once, and everyone else counts as they did. Whether the bridge bears the load afterward is up to the physics.
- A call leaves alone the aim, the counts of volleys, the mark for hints and whether there has been a route.
- A call that isn't carried out changes nothing but the reason that's on show.
- Taking back a call straight away gives exactly the game before it. Taking it back after the bridge has settled, and going back more than one step, are only tested.
- Changing the aim, launching, taking back, starting over, choosing a canyon, a route or a click ends the choosing, and nobody chooses while watching.

That every linked robot is in sight, whether a click finds one, which one it finds and which reason a refusal gives are only tested. Five recorded games test that a game with no calls plays as it did before calls were added.

**These are proved of hints** (hint.stet and sitting.stet):

- A hint is on show only while the bridge is at rest and the launcher is set to its volley. It was worked out for that volley and this very bridge.
- A hint never spends the last of the line unless it foresees a route.
- Asking for a hint and getting one move no robot, and leave alone the earlier volleys and any game that's set aside. The bridge moves just the same whether or not you've asked.
- Changing the aim, launching, calling a robot back, taking back, starting over, choosing a canyon, watching or a route ends the hint or the search. An answer that comes while nobody is looking for one is ignored.
- A game is marked when a volley is suggested before its first route, and at no other time. It stays marked until it's left for another, and its score never has the par star.

That a hint comes true when you launch it, with the route and the falls that it foresaw, is only tested. So are finding hints, how good they are, measuring the gap, the outlines and the words.

**Of the forecast,** it's proved that it has a mark for each robot in line, up to ten. That a launch throws just those, how they're spread and where the marks are, is only tested.

**Of two scores,** it's proved that the one that's kept has more stars, or else more across, or else no more volleys. So a record gives up robots only for a star. It's also proved that a game earns the par star just when it makes its first route within par, without hints. Awarding the other two stars, adding them up, and saving and reading the record are only tested.

The proofs are about calls that return. Indexes and sums that aren't proved safe are checked at run time, as is the rule that only a waiting robot arrives or falls.

**These are only tested:**

- Everything to do with where a robot is: the physics, such as the load on each hand of a chain, grabbing, rolling, bouncing and climbing, and that nobody grabs, arrives or falls from a distance.
- Joining two parts of the bridge never opens another gap.
- No throw can reach a far ledge directly, and each canyon can be crossed by all hundred within par.
- How long unpicking takes. The heavy bridges in the tests take under a minute, and most take about half that.
- Games come to an end. The tests draw games that are aimed anywhere, that launch while the bridge sways, that make a route in each canyon, that call anybody back, and that have grips torn on the way over. referee.tests checks each of their ticks against the one before, with a search of its own.
- The controls, the figures, and the main things that the canvas draws. Nobody has listened to the sound.
- The picture comes back by itself when the browser resets its graphics, and the page's words have a contrast of at least 4.5 to 1 with their CSS backgrounds, including the warning that stars weren't saved. The scripts in test/ try these in Chromium.

## Where the brief was silent

- A robot that brushes rock or the side of a fixed companion grabs hold. One that lands on top of the bridge bounces or rolls on instead, and grabs hold at the end, or after about two seconds, if it's still within reach. So it may still miss the bridge.
- A robot whose grip is torn open can't grab again for a third of a second. Any that this cuts off from rock let go of each other, and fall separately.
- When two parts of the bridge touch, a robot gives up a grip that can be spared to join them.
- Unless it's called back, no robot volunteers to leave the bridge until a route has existed and the line is empty. If there's never a route, those on the far wall stay there. If a route breaks while some are still in line, you aim again.
- A bridge of more than forty would tear if it swung from the far wall. So it first thins itself from behind, keeping its shortest routes, and then lets go of the near wall. While it's that heavy, it waits for its swaying to die down before each robot leaves, but for no more than a second.
- Only a loose robot is lost to the river. One that's holding on can be dipped in it.
- A loose robot whose middle is past the far lip, and above the ledge, never takes hold. If it meets the ledge or a linked robot there, it's across, even without a route. One that took hold over the gap, and was then carried past the lip, stays linked.

## The code

It's all in site/src.

| Part | Files |
|-|-|
| Who holds what, and who can reach what | grips, chains, crew, ways, routes, and lemmas/ |
| The simulation, which has no randomness | game runs physics, flight, hands, joining, climbing, unpicking and calls on a world |
| The canyons and the launcher | canyon, rock, aim, forecast, plans |
| Hints | search proposes a volley, outlook plays it ahead, gap measures it, and hint has the answer |
| The page | sitting has the rules of play, session has the state, advice has the words, and app, stage, controls, keys, help and result have the views and the input |
| The drawing | camera, and picture/ |

The solutions in plans.stet depend on the exact physics and rocks, so a change to either will fail their test until new ones are found. The tests in game.tests that start from a plan need those too, its five recorded games will need new figures, and the tests of heavy or tearing bridges and of refused calls will need new volleys. Measure the rates of tears and of hints again after such a change, and the hints' after one to search.stet.

The page uses Stet's look, icons, dialog, tooltips, shortcuts and undo. It leaves out extra/gestures, since aiming needs the place where one pointer is, and there's nothing to pan or zoom. It leaves out toasts too, since the notice of a game that's set aside has to show for just as long as that's so.

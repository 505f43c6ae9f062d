# The Misses Become the Bridge

A hundred small robots have to cross a canyon that's too wide to jump. You launch them ten at a time. Those that fall short link arms, and the next volley rolls out over them. Once there's a route, the rest walk over, and the bridge unpicks itself from behind and climbs out after them.

It's a web page that draws on a 2D canvas, written in Stet. Stet's pages are experimental, and this one has only been tried in Chromium.

    stet run --watch    # serves it at http://127.0.0.1:8080, and needs Node 22.15 or later
    stet test           # the page's tests need Chromium
    stet prove
    stet release        # writes the site to site/dist

## How to play

Drag on the picture to aim, or set the angle, strength and spread with the sliders, and press Launch. The dots show where each of the ten will first meet something, if nothing moves, and a red cross means the river. Arms turn amber and then red before they let go.

The arrow keys aim, W and S set the spread, and Z takes back a volley. Space always launches, so use Enter to press another button. `?` opens the help, which has the other keys and can play a solution for you.

There are five canyons, each with three stars to earn: for making a route, for getting all hundred across, and for making a route within par. The browser keeps your best score in each, but not a game in progress.

## The rules that it keeps

**These are proved,** of the crew (site/src/crew.stet), which is the only record of who holds what:

- The robots that are waiting, linked, across and fallen always total one hundred. A loose robot counts as waiting, whether it's in line, in the air or climbing over.
- A robot has two hands, and each holds at most one thing, which is rock or another linked robot.
- Every linked robot is connected to rock by a chain of grips.
- Given the loads, every hand that bears more than 120 robots' weight lets go. Whoever the remaining grips still connect to rock stays linked. Working out the loads, and checking them at each tick, is only tested.
- A robot may leave the bridge if, and only if, all the others would remain connected to rock. Choosing who goes next is only tested. The bridge may still tear afterward, as it swings.
- A robot that's across or fallen stays so. Taking back a volley returns to an earlier crew.

It's also proved that the better of two scores never has fewer stars than either. Saving it is only tested.

**These are only tested:**

- The physics, such as the load on each hand of a chain, and that the bodies on screen agree with the crew.
- No throw can reach a far ledge directly, and each canyon can be crossed by all hundred within par.
- Finding a route, crossing it, and unpicking from behind without leaving a climber stranded.
- Games with random volleys come to an end.
- The controls, the figures, and the main things that the canvas draws. Nobody has listened to the sound.

## Where the brief was silent

- A robot that brushes rock or the side of a fixed companion grabs hold. One that lands on top of the bridge bounces or rolls on instead, and grabs hold at the end, or after about two seconds.
- A robot whose grip is torn open can't grab again for a third of a second. Any that this cuts off from rock let go of each other, and fall separately.
- When two parts of the bridge touch, a robot gives up a grip that can be spared to join them.
- Nobody leaves the bridge until a route has existed and the line is empty. If there's never a route, those on the far wall stay there. If a route breaks while some are still in line, you aim again.
- Only a loose robot is lost to the river. One that's holding on can be dipped in it.
- A robot that bounces or rolls onto the far ledge is across, even without a route.

## The code

It's all in site/src.

| Part | Files |
|-|-|
| The proved rules | grips, chains, crew |
| The simulation, which has no randomness | game runs physics, flight, hands, joining, climbing and unpicking on a world, using routes |
| The canyons and the launcher | canyon, rock, aim, forecast, plans |
| The page | session has the state, and app, stage, controls, keys, help and result have the views and the input |
| The drawing | camera, and picture/ |

The solutions in plans.stet depend on the exact physics and rocks, so a change to either will fail their test until new ones are found.

The page uses Stet's look, icons, dialog, tooltips, shortcuts and undo. It leaves out extra/gestures, since aiming needs the place where one pointer is, and there's nothing to pan or zoom.

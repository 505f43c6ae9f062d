# Reviews

## 2027-01-09, at 9ae7e0f

Two bugs, both to do with calling a robot back. A volley is angle/strength/spread, and each is launched once the bridge is at rest.

### What was tried

- The built page in Chromium, with a mouse and keys at 1280×800, and by touch at 390×844 and on its side. Calls were mixed with hints, the help, Z, starting over and watching a solution. Two tabs won at once over an unreadable record, and a finger stayed down as the result opened.
- About 12,000 random games through the rules, in all five canyons. Half had calls, and a third were played while the bridge swayed. All came to an end, and none panicked. Of 1,698 with a route whose rescue was checked, none lost a robot that was in the bridge with a way across.
- 300 games played by hints after a random start, half of them with a call before each hint. Every hint came true, and Z gave exactly the game before each call, with up to eight seconds between them.

### Bugs

**1. A linked robot can be outside the picture, and then it can't be called back.**

- Input: in First Gap at 1280×800, launch 19/33/20, 33/57/25, 32/58/5 and 5/66/40. That leaves 60 waiting, 32 linked and 8 fallen, with a clump hanging from the foot of the near wall. Press C, and try to choose its lowest robots.
- Right answer: they can be chosen, and go back in line. The ticket and README.md both say "from anywhere in the canyon", the ticket is about strays "low on a wall", and nobody hangs by these.
- What it did: six of them are 43 to 73 pixels below the picture, out of sight and out of reach. A click on the bottom edge above them says "There's no linked robot there.", or calls back a higher robot. Through the rules, calling back everyone in reach, lowest first, still left six down there. About 1 in 110 random games had a robot that low while the player was aiming (63 of 7,000).
- It happens at the side too. In First Gap at 390×844, 63/49/90, 65/65/10 and 40/33/45 leave 30 linked, with one on the near ledge, 166 pixels beyond the left edge. A tap at that edge is refused in the same words. Turning the phone on its side just brings that one into reach.

**2. The forecast for a short volley shows ten robots, and a click aims one that isn't there.**

- Input: the ticket's case 6, up to its last launch. In First Gap, launch 60/65/0 eight times and then 45/37/15, call back the robot furthest to the right, and launch 60/65/0. One robot is in line. Set the angle to 45 and the spread to 100, and click halfway down the far wall, which gives 45/94/100. Launch.
- Right answer: one mark, a red cross. README.md says that the marks show where each robot will first meet something, and only one will be thrown.
- What it did: it drew the whole fan, with seven yellow landing dots on the far wall, around the click. The robot went to none of them. It fell in the river, for 81 fallen, and the game was over. The red crosses were all but hidden behind the fallen robots, so the only marks to be seen were for robots that don't exist.

### For the owner to decide

README.md allows each of these, but they could hurt a player.

- **A bridge can tear during its own rescue.** In High Road, 42/21/26, 34/29/32, 14/64/80, 72/97/82, 56/28/64, 58/25/53, 26/20/92, 32/74/57, 14/39/94 and 25/88/45 make a route, and then 18 fall as it unpicks. Is that near enough to SPEC.md's "rescue as many as it can"?
- **A call that's allowed can drop others, with no warning.** The High Road game in the test "a call can tear a strained bridge" loses three. Z restores them. Should such a call be refused?
- **Nobody can be called back once the line is empty.** Bug 2's game ends as "No way across" with 19 still linked, and C does nothing. The player has to close the result and take back the volley first. Should the game wait for a call?
- **A reload discards the game in progress** without asking. The stars are kept.

## 2027-01-09, a second review, at b34ec4f

Three more bugs, each seen in Chromium on the built site at 1280×800. The code hasn't changed since the review above, so its two still stand.

### What was tried

- 20,400 games through the rules, in which the player mostly repeats one volley or aims at the ends of the gap. About half made a route. All came to an end, none panicked, and no linked robot came to rest inside rock.
- About 29,000 routes made within seven volleys, none of which lost more than three robots as it unpicked. About 6,000 more were made by the tenth volley while some of it was still in the air.
- The page with its storage full, offline, and after its graphics process had crashed. Fifteen searches for a hint, ended one after another, didn't slow the next.
- Drags that leave the picture, or meet a second button or the help, and keys with Caps Lock and after clicks on the controls. Eleven screen sizes, from 320×568 up.

### Bugs

**1. Robots that roll onto the far ledge can stay linked, and aren't counted as across.**

- Input: in Long Drop, launch 28/95/8 three times. Then launch it seven more times.
- Right answer: those who come down on the far ledge are across. README.md says "A robot that bounces or rolls onto the far ledge is across, even without a route." The owner has settled that those on the far wall stay there, but these are on level ground, and most are beyond the flag.
- What it did: after three volleys, twelve robots are on top of the ledge, up to 200 pixels past its lip. Six stand on the ground, with a hand on it, and the rest are on those. The page says 30 linked and 0 across. After ten volleys, 70 are heaped over the ledge, and the result is "0 across · 100 left hanging". It keeps "0 across in 10 volleys" as the record.
- In First Gap, three volleys of 31/100/31 leave fourteen linked on the ledge, standing among the four that are counted as across. Of the 9,924 games above that made no route, 1,788 ended with a linked robot standing on the far ledge.

**2. The canyon vanishes when the browser resets its graphics, and doesn't come back.**

- Input: in First Gap, launch 45/97/10 and 45/37/15. Then make Chromium restart its graphics process, as it does when a driver fails. I sent the DevTools command `Browser.crashGpuProcess`.
- Right answer: the picture is as it was, once the browser has restored the canvases. The player can't aim at rock that isn't drawn.
- What it did: the robots, the launcher and the flag came back, but the cliffs, the river and the sky didn't, so the bridge hung in an empty dark field. It was still so after ten seconds, Z, another volley and starting over. Resizing the window brought them back. A reload, which a player would try first, discards the game.

**3. The warning that stars couldn't be saved is all but unreadable while the result is open.**

- Input: fill the site's local storage, and win First Gap with 45/97/10, 45/37/15 and 15/69/25.
- Right answer: the warning can be read. It's the only sign that the stars are about to be lost.
- What it did: it drew "Your changes couldn't be saved on this device." in pale lilac on near white, in light mode and dark. The result showed three stars and "Your best here: 100 across in 3 volleys", and after a reload First Gap had none. The warning is readable once the result has closed, so this only hurts a player who leaves from there.

### For the owner to decide

- **There's a second kind of tear, which README.md doesn't describe.** The tears that the owner accepted were all in High Road, and are put down to the load shifting as those at the back leave. These bridges bear that for about twenty seconds, until fewer than forty are linked. Then they let go of the near wall, swing, and tear right off the far one. They're rare, and both began with about ninety linked. Are they accepted too?
  - In Long Drop, 33/100/1, 34/100/32, 19/20/2, 64/70/37, 19/74/33, 5/45/2, 41/92/6, 48/68/20, 21/100/30 and 23/72/36 make a route with nobody fallen, and then 26 fall. Ten of fifteen last volleys that made a route there lost 13 or more.
  - In The Fang, 15/20/24, 22/51/33, 44/76/37, 9/96/33, 63/98/10, 45/66/31, 14/48/26, 44/55/7 and 26/83/35 lose 23 in the same way.
- **In a very small window, the result's headline is off the top of the screen,** as at 540×360. It showed at 568×320 and 320×568. Does a window that small matter?

# Reviews

## 2027-01-09, at 9ae7e0f

Two bugs, both to do with calling a robot back. A volley is angle/strength/spread, and each is launched once the bridge is at rest.

### What was tried

- The built page in Chromium, with a mouse and keys at 1280×800, and by touch at 390×844 and on its side. Calls were mixed with hints, the help, Z, starting over and watching a solution. Two tabs won at once over an unreadable record, and a finger stayed down as the result opened.
- About 12,000 random games through the rules, in all five canyons. Half had calls, and a third were played while the bridge swayed. All came to an end, and none panicked. Of 1,698 with a route whose rescue was checked, none lost a robot that was in the bridge with a way across.
- 300 games played by hints after a random start, half of them with a call before each hint. Every hint came true, and Z gave exactly the game before each call, with up to eight seconds between them.

### Bugs

**1. A linked robot can be outside the picture, and then it can't be called back.**

- Input: in First Gap at 1280×800, launch 19/33/20, 33/57/25, 32/58/5 and 5/66/40. That leaves 60 waiting, 32 linked and 8 fallen, with a clump hanging from the foot of the near wall. Press C, and try to choose its lowest robots.
- Right answer: they can be chosen, and go back in line. The ticket and README.md both say "from anywhere in the canyon", the ticket is about strays "low on a wall", and nobody hangs by these.
- What it did: six of them are 43 to 73 pixels below the picture, out of sight and out of reach. A click on the bottom edge above them says "There's no linked robot there.", or calls back a higher robot. Through the rules, calling back everyone in reach, lowest first, still left six down there. About 1 in 110 random games had a robot that low while the player was aiming (63 of 7,000).
- It happens at the side too. In First Gap at 390×844, 63/49/90, 65/65/10 and 40/33/45 leave 30 linked, with one on the near ledge, 166 pixels beyond the left edge. A tap at that edge is refused in the same words. Turning the phone on its side just brings that one into reach.

**2. The forecast for a short volley shows ten robots, and a click aims one that isn't there.**

- Input: the ticket's case 6, up to its last launch. In First Gap, launch 60/65/0 eight times and then 45/37/15, call back the robot furthest to the right, and launch 60/65/0. One robot is in line. Set the angle to 45 and the spread to 100, and click halfway down the far wall, which gives 45/94/100. Launch.
- Right answer: one mark, a red cross. README.md says that the marks show where each robot will first meet something, and only one will be thrown.
- What it did: it drew the whole fan, with seven yellow landing dots on the far wall, around the click. The robot went to none of them. It fell in the river, for 81 fallen, and the game was over. The red crosses were all but hidden behind the fallen robots, so the only marks to be seen were for robots that don't exist.

### For the owner to decide

README.md allows each of these, but they could hurt a player.

- **A bridge can tear during its own rescue.** In High Road, 42/21/26, 34/29/32, 14/64/80, 72/97/82, 56/28/64, 58/25/53, 26/20/92, 32/74/57, 14/39/94 and 25/88/45 make a route, and then 18 fall as it unpicks. Is that near enough to SPEC.md's "rescue as many as it can"?
- **A call that's allowed can drop others, with no warning.** The High Road game in the test "a call can tear a strained bridge" loses three. Z restores them. Should such a call be refused?
- **Nobody can be called back once the line is empty.** Bug 2's game ends as "No way across" with 19 still linked, and C does nothing. The player has to close the result and take back the volley first. Should the game wait for a call?
- **A reload discards the game in progress** without asking. The stars are kept.

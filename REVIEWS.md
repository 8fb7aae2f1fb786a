# Reviews

Both bugs below have since been fixed, as have questions 1, 2 and 4. The owner's answer to question 3 is that scooters may still take the bonus.

## 2027-01-08, at e23dfcc

I found one bug. Walkers are numbered from 0, as they turn up, and a second is 30 ticks. Each case is a fresh round with no other moves.

### Bug: an elder's party can be pushed down the street until the round ends, and score nothing

**Input.** Wednesday. At 86 seconds, drag walkers 32, 34, 36 and 38 onto walker 40, the elder on the south curb. At 88 seconds, drag the elder straight across. Nobody else is ever sent. Sending them at 86, 87 or 89 seconds ends the same way.

**Right answer.** All five cross, in about 15 seconds and any short wait, and score. Sent at 90 seconds they do, for 100 points. SPEC.md has the scooters flow around a steady walker, and README.md says that a party follows your line, and leaves it only "for a few steps" to make way.

**What it did.** From about 98 seconds, the party shuffles east along the middle of the road, astride a crawling scooter, and gets no farther across for nearly a minute. It goes 13 meters off its line, and walker 34 goes off the edge of the canvas. The eastbound bus creeps behind them for about 40 seconds, and then honks at them. Overtime runs out with all five in the road, and the ending shows Score 0 and Across 0. Correcting them toward the same spot on the far curb, at 103, 110 or 120 seconds, doesn't save them.

**A longer case.** Tuesday. After tick 240, drag walkers 6, 1 and 5 onto walker 3, and after tick 310 send them to the noodle stall. Send walkers 0, 2 and 7 straight across, each alone, after ticks 330, 340 and 450. The party of four is pushed 27 meters, nearly the length of the street, for over 100 seconds, and never arrives.

I saw both on the page in Chromium, with the pointer. In simulated play with no corrections, 10 of 3,750 whole rounds ended with an elder's party of four or five still in the road. In 19,911 trials of one elder's party, with up to five other people, 68 were in the road for over 45 seconds. Those were all parties of four or five.

### For the owner to decide

README.md names each of these as a limit, but each goes against what the ticket on elders asks for.

1. **Should the bus honk at one elder's party because it stopped for another elder?** Tuesday: at 26 seconds, pair walkers 1 and 6 with walker 8. Send them straight across after tick 930, and walker 7 after tick 940. Nobody is corrected or held up. The bus stops for walker 7, edges forward, and from tick 1224 honks at walker 8's party for over three seconds. It's the only honk, and they score 30. Without walker 7 they score 60.
2. **Should the bus drive through an elder's party?** Tuesday: at 29 seconds, pair walkers 1, 6, 10 and 14 with walker 8. Send them straight across after tick 880, and walker 7 after tick 950. The bus stops across walker 14's path, lets the other four by, and drives on ahead of walker 14, who's left over 4 meters behind.
3. **Should scooters take the bonus that the bus has just saved?** In the ticket's case 1, the bus is silent, but a scooter honks and walker 7 still scores 10.

### What else I tried, and found nothing wrong with

- The proved rules, on every tick of 300 more simulated rounds: no vehicle touched a walker, no bus swerved, each award came at the far curb and stayed, nobody in a party panicked, and nobody unsent entered the road. The simulations ran the rules' files, unchanged, as a native program.
- On the page: stars with the storage full, then freed, then reloaded; another tab's stars and unreadable ones, arriving after a failed save; and `?evening=` with zero, negative, huge and malformed numbers.
- Letting go of a drag off the canvas, turning the screen during one, pausing again and again, and pressing G twice.
- Pictures of Wednesday's street and ending, on wide and tall screens, for the faded walkers, the rings and "Bus soon".

I didn't listen to the sound, or try any browser but Chromium.

## 2027-01-08, a second review, at 2b9a553

The code is the same as above, so that review's bug and questions are still open. I found one more bug. Places are (x, y) in meters from the top left of a wide screen, where the street is 32 by 18.

### Bug: people on a hand-drawn slant crawl across a stopped bus's nose, and may never arrive

It shows when the pointer passes through the points along the line, as a mouse or a finger does. It needs no elder and no large party.

**Input.** Thursday, with no other moves. Draw each line straight, in 40 even pointer moves.
1. After tick 3285, drag walker 44, at (14.1, 15.9), onto walker 50, at (21.7, 15.9). Draw walker 50 a line to the coffee stall, at (26.5, 2).
2. After tick 3435, draw walker 48 a line from (2.7, 15.9) to (5.5, 2).
3. After tick 3480, drag walker 47, at (2.7, 2.1), onto walker 53, at (17.9, 2.1). Draw walker 53 a line to (17.9, 16).

**Right answer.** All five arrive. If each of the same lines is made in one jump of the pointer, they do, by 138 seconds, for 70 points. README.md says that people follow your line, and the title says that straw hats "never break their stride". The wait that README.md allows is at a vehicle's side, and here the way ahead is clear.

**What it did.** Walkers 50 and 44 go 7 meters west along the bus's side, and reach its nose at 130 seconds. They then take over 34 seconds to cover 2.5 meters, mostly at 3 to 13 centimeters a second, where their pace is 105. Nothing is in front of them, and from 140 seconds nobody else is in the road. The bus stands and honks throughout. Overtime runs out with both in the road, and the ending shows Score 45 and Across 3. Lines of 15 or 80 moves also leave someone in the road. Correcting them straight across at 140 seconds frees them, though the game teaches you not to correct.

**With one party.** Friday. At 14 seconds, drag walker 10, at (2.7, 15.9), onto walker 8, at (17.9, 15.9), and draw a line to (26.5, 2) in 40 moves. They slow to 12 centimeters a second at the bus's nose, and arrive at 45 seconds. With one jump of the pointer they arrive at 37.

**How often.** I saw these endings and arrival times on the page in Chromium, and took the speeds from simulations of the same moves. In 32,567 simulated trials of one to three small parties, sent around a bus's time on hand-drawn lines, 163 had a bus's horn sounding for 15 seconds or more. All of those parties arrived. Losing points is rare: 2 of 9,424 such trials late on Thursday ended with someone in the road. In the worst of 2,400 whole rounds, a bus stood for over 90 seconds, four people never arrived, and the score was 680. The same moves in single jumps scored 840.

### For the owner to decide

4. **Should the letter keys work on a keyboard that isn't Latin?** With a Russian layout's key events, the keys in the places of H, G, P and M do nothing, though the arrows still choose someone and the hint says to press H or G.

### What else I tried, and found nothing wrong with

- In those 2,400 rounds, with hand-drawn lines, curves, corrections, and parties of up to three: nobody left the canvas, no waiting person stepped forward, every nervous person who crossed alone panicked, and no vehicle left its half of the road or stayed stopped once the road was empty.
- The bus never honked at an elder's party of up to three that was sent by itself on a hand-drawn line, in 2,250 trials.
- Starting a drag up to 1.5 meters beside someone, or with a hand that shakes by 20 centimeters, makes almost no difference to the quiet bonus.
- Sound, which no test covers: after a start by Enter, the page's audio runs and puts out a signal that doesn't clip. I measured it, and didn't listen.
- The best score after going Back to a page that the browser had kept, and a round of Monday with storage blocked altogether.
- Pairing and sending by touch on a phone's screen, capital letters, and the keys after using Mute and the pause card.
- Friday's ending at seven sizes from 320 by 480 to 2560 by 1080, the saved picture from a tall screen, and the clock after Retry. At 320 by 256 the ending needs scrolling.

I tried no browser but Chromium.

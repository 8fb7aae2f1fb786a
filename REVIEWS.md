# Reviews

## 2027-01-08, at e23dfcc

I found one bug. Walkers are numbered from 0, as they turn up, and a second is 30 ticks. Each case is a fresh round with no other moves.

### Bug: an elder's party can be pushed down the street until the round ends, and score nothing

**Input.** Wednesday. At 86 seconds, drag walkers 32, 34, 36 and 38 onto walker 40, the elder on the south curb. At 88 seconds, drag the elder straight across. Nobody else is ever sent. Sending them at 86, 87 or 89 seconds ends the same way.

**Right answer.** All five cross, in about 15 seconds and any short wait, and score. Sent at 90 seconds they do, for 100 points. SPEC.md has the scooters flow around a steady walker, and README.md says that a party follows your line, and leaves it only "for a few steps" to make way.

**What it did.** From about 98 seconds, the party shuffles east along the middle of the road, astride a crawling scooter, and gets no farther across for nearly a minute. It goes 13 meters off its line, and walker 34 goes off the edge of the canvas. The eastbound bus creeps behind them for about 40 seconds, and then honks at them. Overtime runs out with all five in the road, and the ending shows Score 0 and Across 0. Correcting them toward the same spot on the far curb, at 103, 110 or 120 seconds, doesn't save them.

**A longer case.** Tuesday. After tick 240, drag walkers 6, 1 and 5 onto walker 3, and after tick 310 send them to the noodle stall. Send walkers 0, 2 and 7 straight across, each alone, after ticks 330, 340 and 450. The party of four is pushed 27 meters, nearly the length of the street, for over 100 seconds, and never arrives.

I saw both on the page in Chromium, with the pointer. In simulated play with no corrections, 10 of 3,750 whole rounds ended with an elder's party of four or five still in the road. In 19,911 trials of one elder's party, with up to five other people, 68 were in the road for over 45 seconds. Those were all parties of four or five.

### For the owner to decide

README.md names each of these as a limit, but each goes against what the ticket on elders asks for.

1. **Should the bus honk at one elder's party because it stopped for another elder?** Tuesday: at 26 seconds, pair walkers 1 and 6 with walker 8. Send them straight across after tick 930, and walker 7 after tick 940. Nobody is corrected or held up. The bus stops for walker 7, edges forward, and from tick 1224 honks at walker 8's party for over three seconds. It's the only honk, and they score 30. Without walker 7 they score 60.
2. **Should the bus drive through an elder's party?** Tuesday: at 29 seconds, pair walkers 1, 6, 10 and 14 with walker 8. Send them straight across after tick 880, and walker 7 after tick 950. The bus stops across walker 14's path, lets the other four by, and drives on ahead of walker 14, who's left over 4 meters behind.
3. **Should scooters take the bonus that the bus has just saved?** In the ticket's case 1, the bus is silent, but a scooter honks and walker 7 still scores 10.

### What else I tried, and found nothing wrong with

- The proved rules, on every tick of 300 more simulated rounds: no vehicle touched a walker, no bus swerved, each award came at the far curb and stayed, nobody in a party panicked, and nobody unsent entered the road. The simulations ran the rules' files, unchanged, as a native program.
- On the page: stars with the storage full, then freed, then reloaded; another tab's stars and unreadable ones, arriving after a failed save; and `?evening=` with zero, negative, huge and malformed numbers.
- Letting go of a drag off the canvas, turning the screen during one, pausing again and again, and pressing G twice.
- Pictures of Wednesday's street and ending, on wide and tall screens, for the faded walkers, the rings and "Bus soon".

I didn't listen to the sound, or try any browser but Chromium.

# Walk Slowly, Keep Going

A game on a canvas. You have until nightfall to get people across a street that has no signals, through scooters that flow around anyone whose next step they can guess. There's a week of evenings to work through, with stars to earn, and free evenings to play for a best score. A round ends with a long-exposure picture of it, which you can save.

It's written in Stet, whose pages are experimental. It has only been tried in Chromium.

    stet run --watch                  # serves it, with Node 22.15 or later
    stet prove --thorough
    stet test --thorough --scripts    # needs Chromium

## Playing

- **Drag someone into the road** to start them across. They follow your line, and then go straight on.
- **Drag a nervous person onto a straw hat** to pair them. Alone, yellow freezes and pink bolts. Someone in green can lead two others, and a slow elder in blue can lead four.
- **Drag someone who's crossing** to correct them. They stop to listen, and the riders see that. Someone in a panic takes the new line, and stops once the panic is over.
- The fan in front of a walker shows where riders expect them to go. It turns wide and red when they can't tell.
- Scooters need room, so don't send too many parties at once. The bus can't swerve at all, and arrows mark its lane.
- The bus gives way to an elder, and to the party that an elder leads. If they're going to be in its lane when it gets there, it slows early and gently, stops short of them if it has to, and goes on once they've all passed. It doesn't slow for an elder who's waiting on the curb, who will be well clear by then, or who won't get there until it has gone by. If waiting for one party would put it in another's way, it stops short of both.
- A bus that has all but stopped, and isn't honking, doesn't pull away while anyone is still on the move in its lane, within 4.7 meters. That spares a party whose pace a scooter has broken, and it goes for everyone else too.
- The bus can't see who's an elder, only how people walk. It takes anyone who has kept to between 0.7 and 0.9 meters a second for 0.4 seconds on end, within the last 1.6, to be in an elder's party. It counts in whoever is walking beside them, within 3.5 meters along the street and 1 across it.
- Someone who's blocked by one stopped vehicle, and is holding up another, usually just waits. They leave your line for a few steps only if they're almost at the blocker's nose, or if the two vehicles would wait for each other for ever.
- Someone whose slant is blocked by a vehicle's nose walks straight past it, at their party's pace. They then head back to your line, going at most 2 meters along the street for each one across, so they may miss their stall.
- Nobody walks backward in the road. A follower who has got ahead waits there for their leader, and goes on across if they're holding up a vehicle.
- A walker scores 10 at the far curb, 10 more if nobody honked at their party, and 5 more for arriving at the stall in their bubble. Their points float behind them as they arrive, and move back if they'd touch someone else's.
- A honk costs nothing until one of the party has stepped off the curb, though it's in the round's count. A bonus is never lost in silence: a horn that's already sounding sounds afresh if it's the one that costs it.
- After nightfall nobody new sets out, and those who have get 45 seconds to finish. The clock counts those down as "To finish".

With the keys, ← and → choose someone, H pairs them, G sends them, P pauses and resumes, and M mutes. A key that types a character outside ASCII acts as the key in its place on a US keyboard, and any other goes by what it types. On a card, Tab moves between the buttons and Enter presses one.

### The week

| Day | Evening | Daylight | Scooters | A bus every | Patience | Across | Quietly | Score |
|-|-|-|-|-|-|-|-|-|
| Monday | 11 | 60 s | 50% | none | endless | 20 | 15 | 500 |
| Tuesday | 12 | 90 s | 75% | 26 s | endless | 30 | 22 | 700 |
| Wednesday | 13 | 120 s | 100% | 26 s | 25 s | 42 | 26 | 880 |
| Thursday | 14 | 120 s | 100% | 16 s | 20 s | 46 | 26 | 900 |
| Friday | 15 | 120 s | 125% | 20 s | 15 s | 50 | 22 | 850 |
| A free evening | any | 120 s | 100% | 26 s | endless | | | |

- Dusk and the thickening traffic follow the day's daylight. A bus is due at each multiple of its period before nightfall, westbound first.
- **Patience** runs from when someone turns up, or from the round's start. A waiting party lasts as long as its latest arrival, and a shrinking ring shows its last 8 seconds. Then they all give up and walk back indoors, drawn faded. Their spots are free at once, they can't be dragged, paired or chosen, and a drag or a choice of them is called off.
- Nobody gives up once they're sent, or from nightfall on. A ring that nightfall will cut short still shows until then.
- **Stars.** The last three columns are goals. When a round ends, each goal that it reached earns that goal's star, and stars from different rounds add up. A round that's left by "The week" earns nothing.
- Monday is open, and two stars on a day open the next. Friday's second star finishes the week, and each of Friday's endings says so from then on.
- Stars are kept in the browser, and shared by its tabs. If what's saved can't be read, there are none. If they can't be saved, the page says so, and they last until it's reloaded.
- "Step off the curb" starts the latest open day. If the address ends in `?evening=7`, it starts that free evening instead. "Free evening" starts a random one.
- Free evenings have no goals, and the best score belongs to them alone.

### Limits

- The keys don't draw or correct a route, or pick a partner. H takes the nearest, and G heads for the party's first stall.
- A horn counts against one party in each tick, even if another is in the way too.
- A leader doesn't wait for a follower who's cut off. Once the leader is across, the follower can't be corrected.
- Walking up to a vehicle's side isn't a conflict. The walker waits, and the rider neither brakes nor honks. In a pile-up, that wait can be over half a minute.
- In a heavy jam an announced bus may not come.
- An elder's party has to walk for about 0.6 seconds before the bus can tell it from anyone else, and the bus loses track of those who have stood, shuffled or hurried for over 1.2. So it honks at an elder who stands in its lane, and doesn't wait for a follower who's stuck outside it. Someone else who happens to keep an elder's pace, as behind a slow scooter, is taken for one.
- A correction, a late bend in an elder's route or a scooter that holds their party up can still surprise the bus into hard braking or a honk. A bus that has stopped for someone else still honks if the party then walks up to its bumper.
- If it's too late to stop short of an elder's party that has yet to reach its lane, the bus goes first, without a honk. If it then has to wait for another, it may stand in the first one's way or split it, and on rare occasions honks.
- Scooters overtake a bus that's giving way, and may honk at the party as it comes out from in front of it.
- Walkers don't block each other.
- A rider may honk at a newcomer who's hurrying up to the curb, so a round in which nobody is sent can still have a honk.

## The rules, and what's proved

The street moves in ticks, 30 to a second. A walker's trail is the list of places where they've just stood.

The proofs hold on every day and in free evenings, with two gaps that they all share:
- They cover the rules, mostly in `Street` and `Round`, and stop at the page that calls them. They don't rule out a crash.
- Nothing proves that someone who's sent gets across, or stays near your line. A street where nothing moved would satisfy them. Tests play whole rounds, and send parties of every size through random jams. There everyone arrives, nobody who's sent straight across strays over 3 meters, and nobody on a hand-drawn line crawls for half a second while their way is clear.

**Riders go by a walker's visible recent motion, and never by your route.**
- Proved: all that the traffic knows of the walkers is their trails, so the same trails give the same traffic, whoever left them. Otherwise it goes only by itself, the day and the clock. Drawing a route or pairing people changes none of those.
- Proved: a trail gains only places where its walker has really stood, and goes back at most 1.6 seconds.
- Only tested: that riders use a trail well, aiming for the gap that a steady walker leaves. Also that a route's later bends don't show in how someone walks, or in where newcomers appear.

**Every correction surprises the traffic.**
- Proved: every correction leaves the leader with 0.8 seconds of listening to do, and a panic only puts that off. Nothing but you changes a route or makes a correction.
- Proved: a drag never offers a route for a party whose leader is across.
- Only tested: that listening stops them, that the stop startles riders anywhere in the road but its last 10 centimeters, and that they then follow your line.

**A conflict ends in braking and honking, with nobody hurt.**
- Proved: no vehicle ever touches a walker or another vehicle. Each is taken to be a rectangle that lies along the street, so an elbow or a leaning scooter may be drawn a little outside it. This holds because every move is checked, on every tick, and one that would touch isn't made.
- Proved: every rider who has a conflict honks, and slows down or is stopped. The honk is recorded against one of the walkers that they have the conflict with. No rider who's on the street starts honking without a conflict.
- Proved: someone right at a rider's bumper is always a conflict. So is someone whom the rider judges too close to steer round or to stop gently for.
- Only tested: that riders judge this well, the sizes of the rectangles, and the bumper's reach.

**The bus gives way to an elder, and never swerves.**
- Proved: a bus never moves sideways.
- Proved: this rule asks only a bus to slow, and only when it sees someone with an elder's pace or is already below 1.5 meters a second. Scooters may still have to queue behind that bus.
- Only tested: that the bus gives way at all, how gently, that it lets the whole party pass without a honk, and that it goes on afterward. Most of those tests have one to three parties on a street with no scooters.
- Only tested: which trails show an elder's pace, that waiting people never do, who counts as walking beside them, and that a scooter treats an elder as it does anyone else.

**Each walker scores once, on reaching the far curb.**
- Proved: a walker has points exactly when they're at or past the far curb. Nothing changes those points afterward, or removes a walker.
- Proved: the score is 10 for each walker who's across, 10 more if they hadn't been honked at when they arrived, and 5 more if they arrived within 2.2 meters of their stall, along the street.
- Proved: a honk costs nothing while the walker's whole party is on the pavement that it started from, going by where they stood when the rider reacted. Once any of them is past that curb it counts against them all, and against nobody else. It counts even if the horn was already sounding, and nothing takes it back.
- Proved: nobody loses the quiet bonus without a new honk at their party in that tick. Each horn that starts is one honk. If none starts for the party, exactly one of the horns that cost them the bonus sounds afresh, and a horn sounds afresh for no other reason.

**Nervous walkers freeze or bolt unless they're paired with calm ones.**
- Proved: two parties are joined exactly when both are waiting on the same curb, neither has given up, and one of them has a calm leader with enough hands. A refusal changes nothing.
- Proved: every follower has a calm leader, nobody ever leaves a party, and one that has set out keeps its leader. A route goes to the leader, whoever is dragged.
- Proved: nobody who's calm, or who has company, ever freezes or bolts. Someone nervous who's crossing alone does, once they're frightened enough.
- Only tested: that a crossing always frightens them that much, and that a party walks abreast. A vehicle can come between its members, and a bus can leave a follower many meters behind. They stay paired, and hurry after their leader once it has passed.

**Whoever gives up never steps into the road or scores, and nobody who's been sent gives up.**
- Proved: someone who has given up has no points, and their whole party is on its own pavement and hasn't been sent. They can't be steered or paired, and nothing brings them back. That they're on the pavement at the moment they give up is checked each time, and tested.
- Proved: someone gives up in a tick exactly when it's still daylight, their party hasn't been sent, and all of it has waited the day's patience. Nobody does on Monday, on Tuesday or in a free evening. A newcomer's patience runs from the tick in which they turn up.
- Only tested: that the first six count from the round's start, the ring, the faded walk indoors, the freed spots, that the keys pass over them, and that a drag or a choice is called off.

**A star is earned only by reaching its goal in a finished round of that day, and is never lost. A locked day can't be played.**
- Proved: only a day's round that's over can earn stars. It earns exactly those whose goals it reached, and says which are new. No round takes a star away, or locks a day.
- Proved: a day is open just when it's Monday or the day before has two stars. The function that starts a day checks that first.
- Only tested: the goals' figures, that the buttons use that function, and that the page awards the stars and keeps them, through reloads and across tabs. A test also wins each day's three stars in one round, making less than one move a second.

It's also proved that:
- A party gets a route only when you send it, and no waiting party can be sent after nightfall. That people stay on the pavement while they wait is only tested.
- Before nightfall, a leader is always given the route that's made from your line, unless they or the walker you dragged is across, or they've given up.
- A lane has a warning just when a bus has yet to go by in it, or the day's timetable has one within seven seconds.
- The clock counts the seconds until nightfall, and then until 45 seconds after it, rounded up. It's at zero just when the round is over.
- The room that's kept for one walker's floating points never touches another's. That each walker has a figure, and that its lettering fits, is only tested.
- Each honk that's recorded for the picture adds one spark, within the picture's ends. Where it goes, and that it's painted, is only tested.

The rest is only tested: who turns up on each day, how thick its traffic is, making a route from a line, when a bus comes and when it has gone by, when a round is over, dragging, the keys, the cards, the scoreboard, the drawing and the picture.

The tests' browser has only a US keyboard, so other layouts are tested with made-up key events, short of the page itself.

No test can listen, so tests check which notes the page gives its speaker: a horn for each honk, a chime for each arrival, and none when it's muted. Nothing checks that those notes become sound, which is the job of `wake` and `WebAudio` in sound.stet.

Every streak in the picture is a path that a rider really took, but it's printed as in a darkroom. A flash catches a few parties where the traffic bent most. Streaks that bow round those spots are brightened, and those that would cover them are held back. The thin blue lines are your crossings, and each honk is a spark where its rider was, or at the edge if they had yet to come into view.

## The code

It's all in site/src.

| Files | What they hold |
|-|-|
| street, honk | The walkers and the traffic together, with the main claims, and which horns are heard |
| trail, steering, courtesy, rider, conflict, traffic | What riders see, choose and do. None of them imports a walker or a route |
| mind, walker, party, route, award, crowd | The people |
| road, round, exposure | The measurements, the clock and people's patience, and what the picture is made from |
| day, stars | How the days differ, their goals, and which of them are open |
| drag, choice, advice, autoplay | What a gesture means, what to say about it, and the player behind the title |
| game, keyboard, sound | The page's state |
| app, stage, cards, ending, camera, draw/ | The views and the painting |

The page uses Stet's look, icons, dialog, shortcuts and tooltips. It leaves out toasts, which would cover a curb, so a refused pairing is explained in the line under the street. The title card isn't a dialog, since there's nothing to close it to.

# Walk Slowly, Keep Going

This is a game for the browser. You have until nightfall to get people across a street that has no signals, through scooters that flow around anyone whose next step they can guess. You can work through a week of evenings to earn stars, or play free evenings for a best score. Each round ends with a long-exposure picture of it, which you can save.

## Your first crossing

The game is written in Stet, whose pages are experimental, and it has only been tried in Chromium. With Stet and Node 22.15 or later installed, run this in the project's folder:

    stet run

1. Open http://127.0.0.1:8080 in a window that's wider than it is tall, and press **Step off the curb**. On a first visit, that starts Monday.
2. At the top right are two people who want tea, one in yellow and one in green with a straw hat. Drag the yellow one onto the hat, and they hold hands.
3. Drag the hat to the tea stall at the bottom right, and let go.
4. Leave them to it. The scooters part around them, and about 13 seconds later you have 2 across and 50 points.

## How to play

- **Drag someone into the road to send them.** They follow your line, and then go straight on. The fan in front of them shows where riders expect them to go, and it turns wide and red when the riders can't tell.
- **Drag a nervous person onto a straw hat to make a party.** Alone, yellow freezes and pink bolts. Someone in green can lead two others, and a slow elder in blue can lead four.
- **Drag someone who's crossing to correct them,** but only if you must. They stop to listen, which surprises the traffic.
- **Leave the traffic room.** Don't send too many parties at once, and watch for the arrows that mark the lane of a bus. It can't swerve, though it gives way to an elder.

A walker scores 10 points at the far curb, 10 more if nobody honked at their party, and 5 more for arriving at the stall in their bubble. After nightfall nobody new sets out, and those on their way get 45 seconds to finish.

You can also play with the keys. ← and → choose someone, H pairs them with the nearest partner, and G sends the party. It heads for the stall of whichever of them turned up first wanting one, or else straight across. P pauses and resumes, and M mutes. On a card, Tab moves between the buttons and Enter presses one.

Each day has three goals, which are the last three columns here, and each goal earns a star. Monday is open from the start, and two stars on a day open the next. From Wednesday on, people give up if they wait too long.

| Day | Evening | Daylight | Scooters | A bus every | Patience | Across | Quietly | Score |
|-|-|-|-|-|-|-|-|-|
| Monday | 11 | 60 s | 50% | none | endless | 20 | 15 | 500 |
| Tuesday | 12 | 90 s | 75% | 26 s | endless | 30 | 22 | 700 |
| Wednesday | 13 | 120 s | 100% | 26 s | 25 s | 42 | 26 | 880 |
| Thursday | 14 | 120 s | 100% | 16 s | 20 s | 46 | 26 | 900 |
| Friday | 15 | 120 s | 125% | 20 s | 15 s | 50 | 22 | 850 |
| A free evening | any | 120 s | 100% | 26 s | endless | | | |

## What is proved, and what is only tested

Stet's compiler proves the main rules for every possible round. Riders never see your route, nobody is ever hit, each walker scores once, nobody panics in company, and no round takes a star away. The next section has the exact promises.

The proofs stop at the page that calls these rules, and they don't rule out a crash. Nor do they show that anyone gets across, since a street where nothing moved would satisfy them. So getting across, how well riders steer, the bus's giving way, and the page's controls, drawing and sound are only tested.

To run the proofs and then the tests, which need Chromium:

    stet prove --thorough
    stet test --thorough --scripts

## The fine rules

You don't need these to play. What's listed as proved holds on every day and in free evenings, and any other rule is only tested. The street moves in ticks, 30 to a second.

### Riders

**Proved**
- All that the traffic knows of a walker is their trail, which holds only places where they've really stood, and goes back at most 1.6 seconds. The same trails give the same traffic, whoever left them. Otherwise it goes only by itself, the day and the clock, and drawing a route or pairing people changes none of those.
- No vehicle touches a walker or another vehicle, because every move is checked on every tick, and one that would touch isn't made. Each counts as a rectangle that lies along the street, so an elbow or a leaning scooter may be drawn a little outside it.
- A rider has a conflict with anyone who's right at their bumper, or whom they judge too close to steer round or to stop gently for. They then honk, and slow down or stay stopped. No rider who's on the street starts honking without a conflict.

**Only tested**
- Riders judge this well, and aim for the gap that a steady walker leaves. The rectangles and the bumper's reach are the right size.
- A route's later bends don't show in how someone walks, or in where newcomers appear.

**Limits**
- Walking up to a vehicle's side isn't a conflict, so the walker waits and the rider neither brakes nor honks. In a pile-up, that wait can be over half a minute.
- A rider may honk at a newcomer who's hurrying up to the curb, so a round can have a honk though nobody was sent.

### The bus

**Proved**
- A bus never moves sideways.
- A lane has a warning just when a bus has yet to go by in it, or the day's timetable has one within seven seconds.
- Giving way asks only a bus to slow, and only when it sees an elder's pace or is already below 1.5 meters a second. Scooters may still have to queue behind it.

**Only tested**
- A bus is due at each multiple of its period before nightfall, westbound first.
- The bus can't see who's an elder. It takes anyone who has kept to between 0.7 and 0.9 meters a second for 0.4 seconds on end, within the last 1.6, to be in an elder's party. It counts in whoever is walking beside them, within 3.5 meters along the street and 1 across it. People who are waiting never show that pace, and scooters pay it no heed.
- If such a party will be in its lane when it gets there, the bus slows early and gently, stops short if it has to, and goes on without a honk once they've all passed. If waiting for one party would put it in another's way, it stops short of both. It doesn't slow for a party that will be well clear by then, or that won't get there until it has gone by. Most tests of this have one to three parties and no scooters.
- It doesn't honk at such a party, or at anyone who's lingering on a pavement, if they'd only meet its side.
- A bus that has all but stopped, and isn't honking, waits for anyone at all who's still moving in its lane, within 4.7 meters. That spares a party whose pace a scooter has broken.

**Limits**
- In a heavy jam, a bus that was announced may not come.
- The bus needs about 0.6 seconds of walking to tell an elder's party, and loses track of those who have stood, shuffled or hurried for over 1.2. So it honks at an elder who stands in its lane, and doesn't wait for a follower who's stuck outside it. Anyone else who keeps an elder's pace, as behind a slow scooter, is taken for one.
- A correction, a late bend in the route or a scooter that holds the party up can still surprise the bus into hard braking or a honk. A bus that has stopped for someone else still honks if the party walks up to its bumper.
- If it's too late to stop short of a party that has yet to reach its lane, the bus goes first, without a honk. If it then has to wait for another, it may block or split the first, and on rare occasions honks.
- Scooters overtake a bus that's giving way, and may honk at the party as it comes out from in front.

### Parties

**Proved**
- Two parties are joined exactly when both are waiting on the same curb, neither has given up, and one has a calm leader with enough hands. A refusal changes nothing.
- Every follower has a calm leader, nobody ever leaves a party, and a party that has set out keeps its leader.
- Nobody who's calm or has company ever freezes or bolts. Someone nervous who's crossing alone does, once they're frightened enough.

**Only tested**
- A crossing always frightens them that much.
- A party stays on the pavement while it waits, and then walks abreast. A vehicle can come between its members, and a bus can leave a follower many meters behind. They stay paired, and hurry after their leader once it has passed.

**Limits**
- A leader doesn't wait for a follower who's cut off, and walkers don't block each other.

### Routes and corrections

**Proved**
- Only you give a party a route or correct it, and the route goes to the leader, whoever is dragged.
- Before nightfall, the leader is always given the route that's made from your line, unless they or the walker you dragged is across, or they've given up. After it, no waiting party can be sent.
- A drag never offers a route once the leader is across, even if a follower is still in the road.
- Every correction leaves the leader with 0.8 seconds of listening to do. Someone in a panic takes the new line at once, and their listening is only put off.

**Only tested**
- Listening stops the leader, which startles riders anywhere in the road but its last 10 centimeters. The party then follows the new line.
- Someone whose slant is blocked by a vehicle's nose walks straight past it, at their party's pace. They then head back to your line, going at most 2 meters along the street for each one across, so they may miss their stall.
- Someone who's blocked by one stopped vehicle, and is holding up another, usually just waits. They leave your line for a few steps only if they're almost at the blocker's nose, or if the two vehicles would wait for each other for ever.
- Nobody walks backward in the road. A follower who has got ahead waits there for their leader, or goes on across if they're holding up a vehicle.
- In whole rounds, and in random jams with parties of every size, everyone who's sent arrives. In those jams, nobody who's sent straight across strays over 3 meters, and nobody on a hand-drawn line crawls for half a second while their way is clear.

### Points and honks

**Proved**
- A walker has points exactly when they're at or past the far curb. Nothing changes those points afterward, or removes a walker.
- The score adds up the points that are given under "How to play". The bonuses go by whether a honk had counted against the walker when they arrived, and whether they were within 2.2 meters of their stall, along the street.
- A rider's honk is recorded against one of the walkers that they have a conflict with. It costs nothing while that walker's whole party is on its own pavement, going by where they stood when the rider reacted. Once any of them is past the curb, it counts against them all and nobody else. It counts even if the horn was already sounding, and nothing takes it back.
- Each horn that starts is one honk in the round's count, whether or not it costs anything. Nobody loses the quiet bonus without a new honk at their party in that tick. So if no horn starts for them, exactly one of those that cost them the bonus sounds afresh, and a horn sounds afresh for no other reason.
- The room that's kept for one walker's floating points never touches another's.

**Only tested**
- Each walker's points float behind them as they arrive, and move back if that room is taken. The lettering fits its room.

**Limits**
- A horn counts against one party in each tick, even if another is in the way too.

### Patience and the clock

**Proved**
- Someone gives up in a tick exactly when it's still daylight, their party hasn't been sent, and all of it has waited the day's patience. So a party lasts as long as its latest arrival, counting from the tick in which they turned up.
- Someone who has given up has no points, and their whole party is unsent and on its own pavement. They can't be steered or paired, and nothing brings them back. That they're on the pavement at the moment they give up is checked each time, and tested.
- The clock counts the seconds until nightfall, and then until 45 seconds after it, rounded up. It's at zero just when the round is over.

**Only tested**
- The first six people's patience runs from the round's start. A shrinking ring shows a party's last 8 seconds, even if nightfall will cut them short.
- Those who give up walk back indoors, drawn faded, and their spots are free at once. The keys pass over them, and a drag or a choice of them is called off.
- Dusk and the thickening traffic follow the day's daylight. After nightfall the clock is labeled "To finish".

### Stars and free evenings

**Proved**
- Only a day's round that's over can earn stars, so one that's left by "The week" earns nothing. It earns exactly those whose goals it reached, and says which are new. No round takes a star away or locks a day, so stars from different rounds add up.
- A day is open just when it's Monday or the day before has two stars. The function that starts a day checks that first.

**Only tested**
- The buttons use that function, the goals are those in the table, and the page awards the stars. Each day's three can be won in one round, with less than one move a second.
- Friday's second star finishes the week, and each of Friday's endings says so from then on.
- Stars are kept in the browser, and shared by its tabs. If what's saved can't be read, there are none. If they can't be saved, the page says so, and they last until it's reloaded.
- "Step off the curb" starts the latest open day, or that free evening if the address ends in something like `?evening=7`. "Free evening" starts a random one. Free evenings have no goals, and the best score belongs to them alone.

### The picture, the keys and the sound

Every streak in the picture is a path that a rider really took, but it's printed as in a darkroom. A flash catches a few parties where the traffic bent most. Streaks that bow round those spots are brightened, and those that would cover them are held back. The thin blue lines are your crossings.

Each honk is a spark where its rider was, or at the edge if they had yet to come into view. It's proved that each honk that's recorded adds one spark, within the picture's ends. Where it goes, and that it's painted, is only tested.

The keys can't draw or correct a route, or pick a partner. A key that types a character outside ASCII acts as the key in its place on a US keyboard, and any other goes by what it types. The tests' browser has only a US keyboard, so other layouts are tested with made-up key events, short of the page itself.

No test can listen, so tests check which notes the page gives its speaker: a horn for each honk, a chime for each arrival, and none when it's muted. Nothing checks that `wake` and `WebAudio` in sound.stet turn those notes into sound.

## The code

It's all in site/src, and `stet run --watch` serves it afresh as you edit.

| Files | What they hold |
|-|-|
| street, changes | The walkers and the traffic together, with the main claims, and the words that those are written in |
| stepping, honk | How people step among vehicles, and which horns count and are heard |
| trail, steering, courtesy, rider, conflict, traffic | What riders see, choose and do, with the bus's manners in courtesy. None of them imports a walker or a route |
| mind, walker, party, route, award, crowd | The people |
| road, round, exposure | The measurements, the clock and people's patience, and what the picture is made from |
| day, stars | How the days differ, their goals, and which of them are open |
| drag, choice, advice, autoplay | What a gesture means, what to say about it, and the player behind the title |
| game, keyboard, sound | The page's state |
| app, stage, cards, ending, camera, draw/ | The views and the painting |

A file's tests are beside it, so the random jams are in stepping.tests and what the canvas shows is in draw/scene.tests. Tests of the rules share helpers.tests, and tests of the page share pages.tests. Spec functions, and the figures that claims and tests write out, are kept apart from the code on purpose, so that one slip can't change both.

The page uses Stet's look, icons, dialog, shortcuts and tooltips. It leaves out toasts, which would cover a curb, so a refused pairing is explained in the line under the street. The title card isn't a dialog, since there's nothing to close it to.

# Walk Slowly, Keep Going

A game on a canvas. You have two minutes of daylight to get people across a street that has no signals, through scooters that flow around anyone whose next step they can guess. The round ends with a long-exposure picture of it, which you can save.

It's written in Stet, whose pages are experimental. It has only been tried in Chromium.

    stet run --watch                  # serves it, with Node 22.15 or later
    stet prove --thorough
    stet test --thorough --scripts    # needs Chromium

## Playing

- **Drag someone into the road** to start them across. They follow your line, and then go straight on.
- **Drag a nervous person onto a straw hat** to pair them. Alone, yellow freezes and pink bolts. Someone in green can lead two others, and a slow elder in blue can lead four.
- **Drag someone who's crossing** to correct them. They stop to listen, and the riders see that.
- The fan in front of a walker shows where riders expect them to go. It turns wide and red when they can't tell.
- Scooters need room, so don't send too many parties at once. The bus can't swerve at all.
- A walker scores 10 at the far curb, 10 more if nobody honked at their party, and 5 more for arriving at the stall in their bubble.
- After nightfall nobody new sets out, and those who have get 45 seconds to finish.

With the keys, ← and → choose someone, H pairs them, G sends them, P pauses and M mutes. Drawing or correcting a route takes a pointer. An address that ends in `?evening=7` starts with that evening's crowd and traffic.

## The rules, and what's proved

The proofs are about calls that return, and don't rule out a panic.

**Riders go by a walker's visible recent motion, and never by your route.**
- Proved: each tick of the traffic is worked out from the traffic itself, the vehicles that are due, and the walkers' trails, with nothing else. A step adds to a trail only the place that was stepped to. Drawing a route or pairing people changes neither the traffic nor any trail.
- Only tested: that riders use a trail well, aiming for the gap that a steady walker leaves, and that a correction makes them doubt. The vehicles that are due come from the round's clock, which no claim covers.

**A conflict ends in braking and honking, with nobody hurt.**
- Proved: no vehicle ever touches a walker or another vehicle. Each is taken to be a rectangle that lies along the street, so an elbow or a leaning scooter may be drawn a little outside it. This holds because every move is checked, on every tick, and one that would touch isn't made.
- Proved: a rider who has a conflict ends their move honking, and slower or stopped. Someone right at their bumper is always a conflict.
- Only tested: noticing a conflict from farther off, and that the street keeps moving. A street where nothing moved would satisfy the proofs, so tests play whole rounds, both carefully and carelessly.

**Each walker scores once, on reaching the far curb.**
- Proved: a walker has an award exactly when they're at or past the far curb. No tick, route, pairing or newcomer changes an award or removes a walker. The score is from 10 to 25 for each walker who's across, and nothing for anyone else.
- Only tested: which bonuses a walker gets.

**Nervous walkers freeze or bolt unless they're paired with calm ones.**
- Proved: nobody who's calm, or who's following a leader, ever freezes or bolts, and the leader who's picked for a party is calm.
- Only tested: that the rest of a party is given that leader, and that nervous people do panic alone.

Dragging, the keys, the clock, the scoreboard, the drawing and the picture are only tested. No test listens to the sound.

Every streak in the picture is a path that a rider really took, but it's printed as in a darkroom. A flash catches a few parties where the traffic bent most. Streaks that bow round those spots are brightened, and those that would cover them are held back. The thin blue lines are your crossings, and each spark is a honk.

## The code

It's all in site/src.

| Files | What they hold |
|-|-|
| street | The walkers and the traffic together, with the main claims |
| trail, steering, rider, traffic | What riders see, choose and do. None of them imports a walker or a route |
| mind, walker, party, route, award, crowd | The people |
| road, round, exposure | The measurements, the clock, and what the picture is made from |
| drag, choice, advice, autoplay | What a gesture means, what to say about it, and the player behind the title |
| game, keyboard, sound | The page's state |
| app, stage, cards, ending, camera, draw/ | The views and the painting |

The page uses Stet's look, icons, dialog, shortcuts and tooltips. It leaves out toasts, which would cover a curb, so a refused pairing is explained in the line under the street. The title card isn't a dialog, since there's nothing to close it to.

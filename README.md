# Sheep Will Not Move

Land a rocket booster on a frosty moor that fifty thousand sheep are standing on. They ignore you, but they'll walk to grass, and a low pass thaws some. Paint a trail out of one of the gold rings and through the farmer's gate, let it draw the sheep away, then hurry back and drop in before your braking flame brings them home.

Mission control flies until you take over. The moors go on without end, with less fuel and often fewer walled folds to shelter in, and `?moor=7` in the address chooses one.

| To | Pointer | Keys |
|-|-|-|
| Fly somewhere | Click | Arrows, or WASD |
| Fly low, and thaw | Hold and drag | Space |
| Land | Double-click, or the Land button | L, and again to go around |
| Zoom | Wheel | I and O, or M for the whole moor |
| Sound the siren | The Siren button | H |
| Ask the farmer to shut his gate | The Shut gate button | G |
| Start again, skip a moor, open the logbook, turn on the sound, get help | The toolbar | R, N, B, V, ? |

With several fingers down, the newest one steers. An order to land counts only for a booster that was already in the air. When there's nothing to fly, Space presses buttons as usual.

One press does one thing, to what was under it when it went down. A button that arrives under a finger isn't pressed when the finger is lifted.

A mouse and a finger have the same limits:
- A *click* is a press that lasts no more than 0.3 s, and never goes more than 15 pixels from where it went down. It flies to the place that was under it as it went down, however the view has moved, and if a key is steering, it does so when the key comes up. Any other press is a hold or a drag, which follows the pointer, and is only a low pass.
- A *double click* is two clicks, of which the second goes down less than 0.5 s after the first did, and within 30 pixels of it. The browser's own count plays no part. One on the moor orders a landing, unless another finger is down or its first half began the flight.
- A double click belongs to what its first half went down on. So a press that goes down that soon and that near, but on anything else, does nothing, however long it's held. Two clicks on Land are still an order and a go-around.

Every button fits on a phone of 320 by 568 or more, held either way. Sideways, the panels keep to the corners, so that the booster shows in flight.

It's written in Stet, and needs a browser that has WebGPU.

    stet run      # serves it at http://127.0.0.1:8080
    stet prove    # proves the claims
    stet test     # takes twenty to forty minutes, since the page's tests draw in software

## The farmer's gate, the rosettes and the logbook

Each moor marks one gate in a field wall with an arrow, the same on every attempt. It's the one that's easiest to lead sheep to from the ring nearest the middle, and the arrow leads away from that ring. The *tally* is how many times a sheep has walked through it along the arrow, less how many times one has walked through against it. It stops at touchdown or veering off. The instruments and the logbook show a negative tally as 0, but the result counts from the real one, so -3 is 203 sheep short.

To keep the tally that you have, ask the farmer to shut his gate. That works from anywhere, at any tally, and costs no fuel. From the moment that you ask, neither a sheep nor the smell of grass gets between its posts, and its arrow goes. He takes a second to swing the two halves together, and then the instruments say "243 of 200, shut" and mission control remarks on it. It stays shut until the moor is started again, and the other gates stay open. Asking does nothing a second time, or while your flight waits, or after touchdown or veering off. While mission control is in the air, G takes over and asks. Mission control never asks for itself.

It's best not to ask too soon. A shut gate dams the sheep that are still on their way to it, and they can no longer smell the sweet end of your trail, so your braking flame tempts them sooner.

| Rosette | Won by |
|-|-|
| Landed | Any landing |
| Thrifty | A landing with at least as many whole seconds of fuel as mission control had |
| Drover | A landing with a tally of at least 200 |

Mission control's rehearsal wins all three, with ten seconds to spare. A ditching wins nothing, and nor does a flight that you took over in midair.

A landing that you flew from the start is logged at touchdown. Each moor's rosettes, best fuel and best tally gather separately, and no later flight takes any of them away. The logbook is kept in the browser, for all its tabs. If it can't be read or saved, the game says so and plays on. The next landing starts a new one in place of one that couldn't be read, or tries again to save what couldn't be saved. With no moor in the address, the page opens on the first that you haven't landed on.

Your own flight waits, on the view of the whole moor, until you press on the moor, steer or press Space. Meanwhile no fuel burns, the sheep and the wind stay as they are, and an order to land does nothing. You can zoom, which doesn't carry over into the flight. The click or key that sets a flight up doesn't also begin it, and nor does the second half of a double click.

During a flight, each ring has a sign that says how many sheep are in it. If a ring or the farmer's gate is off the screen or under a panel, a sign points to it.

## The rules

The moor is a honeycomb of cells a meter apart, and time passes in *ticks*, sixty to a second. A cell is *barred* if it has water, a wall, a tree or part of a landed booster in it. The booster's *footprint* is the ground within 4.5 meters of its middle.

- If the browser takes its GPU away, as it may after a long sleep, the moor starts again.
- A moor for which sixteen layouts fail gets the first moor's layout and fuel, under its own name.
- The farmer's gate shuts between cells, so it never has to wait for a sheep, move one or shut on one. A sheep in the gateway stays on the side that the middle of its cell is on. The cells where the halves stood open stay barred.
- The landing patch is smelled from farther off than any other grass, so that the flock always comes. That counts as moving for grass.

Three things are only tested, for all of the rules below.
- The geometry: which cells are open ground, flat, in the footprint or under a foot, and which steps go between the gate's posts, and which way. The proofs take those answers on trust.
- The page: what a key, a click or a tap does, and what's shown, said and drawn. The proofs cover the flight behind it.
- That nothing panics, since a proof says nothing about a call that does.

**No sheep is ever hurt.**
- Proved: there are always 50,000, no two share a cell, and none is in a barred cell. Every cell that isn't open ground starts barred, and stays so.
- Proved: the booster touches down only when it's all the way down, no sheep is in its footprint, and that ground is flat. If it's within two meters of a sheep's back, with that sheep in its footprint, it veers off. Once it has landed it stays put, and the cells under its feet and engine are barred.
- Proved: the booster is never below the level of the sheep's backs, except in the very middle of one of the moor's ponds.
- Only tested: that no sheep can stand in the middle of a pond, and that a booster which veers off flies to the nearest one, without a jump.

**The booster veers off only for a real hazard.**
- Proved: it veers off only if the tank is empty, or if it's within two meters of the sheep's backs and has a sheep or unflat ground in its footprint. The cause that the page is given to show is the true one.

**Sheep move only for grass and elbow room.**
- Proved: in every tick, each sheep stays put or steps to a neighboring cell that smells more strongly or is less crowded. The crowding is worked out from where the other sheep really are on its turn. The compiler checks that nothing else on the page walks a sheep.
- Proved: every smell is either that of the grass in its own cell, or stronger next door, so following it leads to grass that's really there. With no grass, nothing smells. Grass that's well up, in a cell that isn't barred, always does. Frost turns to grass, and what's been thawed gets sweeter, only under a lit engine. Sounding the siren changes nothing for the sheep, the grass or the booster.
- Only tested: that sheep do move when they have a reason, since a flock that never stirred would satisfy the proofs. So are how far the flame reaches, how far a smell carries, that it goes around walls, that a flock with no grass comes to rest, and that a booster which thaws nothing makes no difference to it.

**The tally counts only sheep that really walked through the farmer's gate.**
- Proved: it starts at 0. In flight, it changes by just the steps that sheep take through this moor's gate, and a step back cancels a step forward. It never changes once the flight is over, and it's the one that the page is given to show.
- Only tested: that every layout has such a gate, in a field wall.

**No sheep gets through the shut gate, and the tally never changes while it's shut.**
- Proved: once the farmer has been asked in flight, no sheep takes a step through his gate, either way, and the tally stays as it is. Every smell comes from its own cell's grass, or from a neighboring cell with no shut gate in between.
- Proved: the gate starts open, and no tick opens or shuts it, whoever is flying. Asking burns no fuel, moves no sheep, and changes neither the grass nor the tally. Asking again, or once the flight is over, changes nothing.
- Only tested: that the shut gate stops no other steps, that the swing takes a second, and when the page passes a request on.

**A flight in which nobody asks goes as it did before the gate could be shut.** This is only tested. Mission control's flights on moors 1 to 3 have the same sheep, smells, tally and fuel as they had then, second by second.

**All three rosettes can be won on every moor, with the fuel given.**
- This is checked at run time for each moor, before it's offered. An autopilot rehearses it, with the same sheep, wind, fuel and controls, and has to land with ten seconds on the gauge and a tally of 200. If it doesn't, another layout is tried, and after sixteen you get the first moor again. It's proved that no layout is chosen without such a rehearsal. That the page then flies the chosen one is only tested.
- Only tested: that the first moor passes, so that there's always one to fall back on, and that layouts with two folds, one or none have ponds, clear rings and room for the flock. Mission control wins all three on moors 1 to 40, each with its own layout. On moors 1 to 3, which have one of each kind, the page's tests see it land as it rehearsed, and land with a person's controls too, which win all three on moor 3.
- Proved: the tank never gains fuel, and each tick of flight takes just what the throttle burns.

**The logbook holds only what you earned, and no later flight takes any of it away.**
- Proved: the page logs a landing only for a flight that has touched down, and that was given a person's controls for every tick. That landing has the flight's own fuel and tally, and wins just the rosettes in the table above.
- Proved: entering a landing adds what it won to that moor, keeps the better of each best, and changes no other moor. The logbook's list has each moor that's been landed on and the first that hasn't, in order.
- Only tested: that you, and not the autopilot, really steered such a flight, and that each landing is logged at touchdown, under the right moor and against the right fuel for mission control.
- Only tested: that what's saved is your earlier logbook with the new landing entered, even after a reload or with two tabs. It's proved only that nothing but logging a landing saves anything. If the saved logbook can't be read, the next landing replaces it, and its rosettes are gone from the game.

**Your own flight waits for you.** It's proved that waiting changes nothing in a flight but its camera and its siren. When the page waits, and what begins the flight, are only tested.

**One press does one thing, and in your flight only L, Land or a double click on the moor orders a landing.**
- Proved: the page can pass on an order to land only from its list of keys and buttons, or as a press on the moor is let go.
- Only tested: that those are the right key, the right button and a real double click, what each press reaches, and where a click flies to. The tests also fit every button and the booster on six sizes of phone, held both ways. Their mouse and fingers are emulated.

**After touchdown, the flock closes around the legs, and one has a scratch.** The smell of the landing patch drifts out until it has reached the nearest 400 sheep, however far they were led. This rule is only tested, as is the braking flame making the tastiest patch. The tests land in folds and in the open, in a fold whose trail is stale or gone, and with the farmer's gate shut.

**What's drawn is only tested.** A sheep's drawn body trails its cell as it walks, and leans away from its neighbors. It's tested that the flame ends above the sheep's backs, and that no part of a sheep is under a landed booster's foot or the shut gate. The halves pass over the sheep's backs as they swing. The page's tests look in the picture for sheep and their heads, the scratch, frost, grass, walls, gates, trees, ponds, the splash, the rings, the farmer's arrow, his shut gate, the sunrise, the siren, and the booster with its flame, legs and shadow. They play the sounds, but can't hear them. Other tests try the keys, the pointer, the signs and windows of different shapes.

## The code

It's all in site/src.

- rules/ has the world, and needs no browser. Start with mission.stet, and then field.stet and flock.stet. reasons.stet says what counts as a reason for a sheep to move. gateway.stet, rosettes.stet and logbook.stet keep the score.
- scene/ draws it. scene.stet has the order, and there are no images or meshes.
- flight.stet plays a mission in real time, with the camera and the radio. session.stet connects that to the page, whose views are app.stet and hud/. presses.stet tells clicks from holds, and usher.stet keeps each press to what it was meant for. records.stet saves the logbook, and signs.stet places the signs.

The page uses Stet's look, icons, dialog, tooltips, shortcuts and data table. It leaves out toasts, because each of mission control's remarks replaces the last and stays up, as trouble with the logbook does. It leaves out extra/zoomable, which scales markup, because here a camera follows the booster and dragging steers. The keys that are held to fly don't go through shortcuts, which only hears presses.

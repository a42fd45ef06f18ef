# Sheep Will Not Move

This is a game in which you land a rocket booster on a frosty moor that fifty thousand sheep are standing on. They ignore you, but they'll walk to grass, and a low pass thaws some. So you paint a trail that draws them away from a flat place, and then hurry back and drop in before your braking flame brings them home.

## Starting it

The game is written in Stet, and needs a browser that has WebGPU. Run this in the project's folder, and open http://127.0.0.1:8080/?moor=1.

    stet run

Mission control flies until you take over, so you can watch how it's done.

## A first flight

You'll need a mouse, a keyboard and a wide window. The tank lasts 75 seconds, and this takes about 35.

1. Click **Fly it yourself**. You see the whole moor, and its gold rings are the only flat places. Two of them have a wall around them: one is marked 219, above and left of the booster, and the other is marked 218, to its right. Those numbers count the sheep, so note the two places now.
2. Click the middle of the first ring, and then press **M** to keep the whole moor in view. Wait about five seconds, until the booster stops there.
3. Hold **Space** to fly low, and count three seconds.
4. With Space still held, click the middle of the second ring. The booster takes about thirteen seconds to get there, and the sheep follow its stripe of grass out of the first ring.
5. When it arrives, let go of Space, and click the middle of the first ring again. Wait about eight seconds, until the booster stops, and the instruments show 0 sheep below and flat ground.
6. Click **Land**, once, and leave the booster to come down.

That wins the rosette called Landed. If you come down over a sheep or outside a ring, or run out of fuel, the booster veers off and ditches in a pond, and you can try again.

## Controls

| To | Pointer | Keys |
|-|-|-|
| Fly somewhere | Click | Arrows, or WASD |
| Fly low, and thaw | Hold and drag | Space |
| Land | Double-click the moor, or click Land | L, and again to go around |
| Zoom | Wheel | I and O, or M for the whole moor |
| Sound the siren | The Siren button | H |
| Ask the farmer to shut his gate | The Shut gate button | G |
| Start again, skip a moor, open the logbook, turn on the sound, get help | The toolbar | R, N, B, V, ? |

Your own flight waits, on the view of the whole moor, until you press on the moor, steer or press Space. During a flight, each ring has a sign that says how many sheep are in it. If a ring or the farmer's gate is off the screen or under a panel, a sign points to it.

## What to fly for

The moors go on without end, with less fuel and often fewer *folds*, which are the walled rings that shelter you as you brake. `?moor=7` in the address chooses one. With no moor in the address, the page opens on the first that you haven't landed on.

Each moor marks one gate in a field wall with a pink arrow, and that's *the farmer's gate*. The *tally* is how many times a sheep has walked through it along the arrow, less how many times one has walked through against it.

To keep the tally that you have, ask the farmer to shut his gate. That works from anywhere and at any tally, and lasts until the moor is started again. It's best not to ask too soon. A shut gate dams the sheep that are still on their way to it, and they can no longer smell the sweet end of your trail, so your braking flame tempts them sooner.

| Rosette | Won by |
|-|-|
| Landed | Any landing |
| Thrifty | A landing with at least as many whole seconds of fuel as mission control had |
| Drover | A landing with a tally of at least 200 |

A ditching wins nothing, and nor does a flight that you took over in midair. A landing that you flew from the start goes into the logbook at touchdown, where each moor's rosettes, best fuel and best tally gather separately. The logbook is kept in the browser, for all its tabs.

## Known limits

- A second finger can't press a button, so you have to lift the one that's steering first.
- Another wall can cross the farmer's gate, as it does on moor 216. Mission control still wins there.
- On a phone that's held sideways, the result can cover the booster once a flight is over.
- No real phone has been tried, and no browser but Chromium. The tests' mouse and fingers are emulated.

## The fine print

**Clicks and taps.** One press does one thing, to what was under it when it went down. So a button that arrives under a finger isn't pressed when the finger is lifted. With several fingers down, the newest one steers. A mouse and a finger have the same limits:
- A *click* is a press that lasts no more than 0.3 s, and never goes more than 15 pixels from where it went down. It flies to the place that was under it as it went down, however the view has moved, and if a key is steering, it does so when the key comes up. Any other press is a hold or a drag, which follows the pointer, and is only a low pass.
- A *double click* is two clicks, of which the second goes down less than 0.5 s after the first did, and within 30 pixels of it. The browser's own count plays no part.
- A double click orders no landing while another finger is down. Nor does it if its first half began the flight, unless another finger touched the moor during that half.
- A double click belongs to what its first half went down on. So a press that goes down that soon and that near, but on anything else, does nothing, however long it's held. Two clicks on Land are an order and a go-around.

**Before and after a flight.**
- The click or key that sets a flight up doesn't also begin it, and nor does the second half of a double click.
- You can zoom while your flight waits, and that doesn't carry over into it.
- An order to land counts only for a booster that was already in the air, so it does nothing while your flight waits.
- When there's nothing to fly, Space presses buttons as usual.
- If the browser takes its GPU away, as it may after a long sleep, the moor starts again.

**The farmer's gate.**
- It's the same on every attempt. It's the one that's easiest to lead sheep to from the ring nearest the middle, and its arrow leads away from that ring.
- The instruments and the logbook show a negative tally as 0, but the result counts from the real one, so -3 is 203 sheep short.
- The arrow goes at the moment that you ask. The farmer takes a second to swing the two halves together, and then the instruments say "243 of 200, shut" and mission control remarks on it. The other gates stay open.
- Asking does nothing while your flight waits. While mission control is in the air, G takes over and asks. Mission control never asks for itself.

**The logbook.** If it can't be read or saved, the game says so and plays on. The next landing tries again to save what couldn't be saved. It starts a new logbook in place of one that couldn't be read, whose rosettes are then gone from the game.

**Phones.** Every button fits on a phone of 320 by 568 or more, held either way. In any landscape window up to 1050 by 480, the panels keep to the corners, so that the booster shows in flight. In a window up to 350 wide, the result drops its jokes, so that it clears the toolbar.

**The world.** The moor is a honeycomb of cells a meter apart, and time passes in *ticks*, sixty to a second. A cell is *barred* if it has water, a wall, a tree or part of a landed booster in it. The booster's *footprint* is the ground within 4.5 meters of its middle.
- The farmer's gate shuts between cells, so it never has to wait for a sheep, move one or shut on one. A sheep in the gateway stays on the side that the middle of its cell is on. The cells where the halves stood open stay barred.
- The landing patch is smelled from farther off than any other grass, so that the flock always comes. Its smell drifts out until it has reached the nearest 400 sheep, however far they were led. Following it counts as moving for grass.

## What's proved, and what's only tested

A rule that's proved holds for every input. One that's only tested has held for the inputs that were tried.

    stet prove    # proves the claims, in about two minutes
    stet test     # takes twenty to forty minutes, since the page's tests draw in software

Three things are only tested, for all of the rules below.
- The proofs take the geometry on trust. That's which cells are open ground, flat, in the footprint or under a foot, and which steps go between the gate's posts, and which way.
- They cover the flight behind the page, but not what a key, a click or a tap does, or what's shown, said and drawn.
- They say nothing about a call that panics, so it's only tested that none does.

**No sheep is ever hurt.**
- Proved: there are always 50,000, no two share a cell, and none is in a barred cell. Every cell that isn't open ground starts barred, and stays so.
- Proved: the booster touches down only when it's all the way down, no sheep is in its footprint, and that ground is flat. If it's within two meters of a sheep's back, with that sheep in its footprint, it veers off. Once it has landed it stays put, and the cells under its feet and engine are barred.
- Proved: the booster is never below the level of the sheep's backs, except in the very middle of one of the moor's ponds.
- Only tested: that no sheep can stand in the middle of a pond, and that a booster which veers off flies to the nearest one, without a jump.

**The booster veers off only for a real hazard.**
- Proved: it veers off only if the tank is empty, or if it's within two meters of the sheep's backs and has a sheep or unflat ground in its footprint. The cause that the page is given to show is the true one.

**Sheep move only for grass and elbow room.**
- Proved: in every tick, each sheep stays put or steps to a neighboring cell that smells more strongly or is less crowded. The crowding is worked out from where the other sheep really are on its turn. The compiler checks that nothing else on the page walks a sheep.
- Proved: every smell is either that of the grass in its own cell, or stronger next door, so following it leads to grass that's really there. With no grass, nothing smells. Grass that's well up, in a cell that isn't barred, always does. Frost turns to grass, and what's been thawed gets sweeter, only under a lit engine. Sounding the siren changes nothing for the sheep, the grass or the booster.
- Only tested: that sheep do move when they have a reason, since a flock that never stirred would satisfy the proofs. So are how far the flame reaches, how far a smell carries, that it goes around walls, that a flock with no grass comes to rest, and that a booster which thaws nothing makes no difference to it.

**The tally counts only sheep that really walked through the farmer's gate.**
- Proved: it starts at 0. In flight, it changes by just the steps that sheep take through this moor's gate, and a step back cancels a step forward. It never changes once the flight is over, and it's the one that the page is given to show.
- Only tested: that every layout has such a gate, in a field wall.

**No sheep gets through the shut gate, and the tally never changes while it's shut.**
- Proved: once the farmer has been asked in flight, no sheep takes a step through his gate, either way, and the tally stays as it is. Every smell comes from its own cell's grass, or from a neighboring cell with no shut gate in between.
- Proved: the gate starts open, and no tick opens or shuts it, whoever is flying. Asking burns no fuel, moves no sheep, and changes neither the grass nor the tally. Asking again, or once the flight is over, changes nothing.
- Only tested: that the shut gate stops no other steps, that the swing takes a second, and when the page passes a request on.

**Mission control flies a moor the same way every time.** This is only tested. Fingerprints pin down every sheep, every smell, the tally and the fuel, once a second for 45 seconds, on moors 1 to 3 with the gate left open. Another test has the fuel and the tally that it lands with on moors 1 to 6.

**All three rosettes can be won on every moor, with the fuel given.**
- This is checked at run time for each moor, before it's offered. An autopilot rehearses it, with the same sheep, wind, fuel and controls, and has to land with ten seconds on the gauge and a tally of 200. If it doesn't, another layout is tried, and after sixteen the moor gets the first moor's layout and fuel, under its own name. It's proved that no layout is chosen without such a rehearsal. That the page then flies the chosen one is only tested.
- Only tested: that the first moor passes, so that there's always one to fall back on, and that layouts with two folds, one or none have ponds, clear rings and room for the flock. Mission control wins all three on moors 1 to 40, each with its own layout. On moors 1 to 3, which have one of each kind, the page's tests see it land as it rehearsed, and land with a person's controls too, which win all three on moor 3.
- Proved: the tank never gains fuel, and each tick of flight takes just what the throttle burns.

**The logbook holds only what you earned, and no later flight takes any of it away.**
- Proved: the page logs a landing only for a flight that has touched down, and that was given a person's controls for every tick. That landing has the flight's own fuel and tally, and wins just the rosettes in the table above.
- Proved: entering a landing adds what it won to that moor, keeps the better of each best, and changes no other moor. The logbook's list has each moor that's been landed on and the first that hasn't, in order.
- Only tested: that you, and not the autopilot, really steered such a flight, and that each landing is logged at touchdown, under the right moor and against the right fuel for mission control.
- Only tested: that what's saved is your earlier logbook with the new landing entered, even after a reload or with two tabs. It's proved only that nothing but logging a landing saves anything.

**Your own flight waits for you.** It's proved that waiting changes nothing in a flight but its camera and its siren, so no fuel burns, and the sheep and the wind stay as they are. When the page waits, and what begins the flight, are only tested.

**One press does one thing, and in your flight only L, Land or a double click on the moor orders a landing.**
- Proved: the page can pass on an order to land only from its list of keys and buttons, or as a press on the moor is let go.
- Only tested: that those are the right key, the right button and a real double click, what each press reaches, and where a click flies to.

**After touchdown, the flock closes around the legs, and one has a scratch.** This rule is only tested, as is the braking flame making the tastiest patch. The tests land in folds and in the open, in a fold whose trail is stale or gone, and with the farmer's gate shut.

**What's drawn is only tested.** A sheep's drawn body trails its cell as it walks, and leans away from its neighbors. It's tested that the flame ends above the sheep's backs, and that no part of a sheep is under a landed booster's foot or the shut gate. The halves pass over the sheep's backs as they swing. The page's tests look in the picture for sheep and their heads, the scratch, frost, grass, walls, gates, trees, ponds, the splash, the rings, the farmer's arrow, his shut gate, the sunrise, the siren, and the booster with its flame, legs and shadow. They play the sounds, but can't hear them. Other tests try the keys, the pointer, the signs and windows of different shapes, and fit every button and the booster on six sizes of phone, held both ways.

## The code

It's all in site/src, apart from style.css.

- **rules/** has the world, and needs no browser. Start with mission.stet, and then read field.stet and flock.stet. reasons.stet says what counts as a reason for a sheep to move, and survey.stet rehearses each moor. gateway.stet, rosettes.stet and logbook.stet keep the score. A `Gate` is a `Gateway`, which is the gap that sheep walk through, and the two halves that hang in it. Once the farmer's is shut, its gateway is the *barrier*.
- **scene/** draws the world, with no images or meshes. scene.stet has the order.
- **A flight** is a mission played in real time, which flight.stet does with the camera and the radio. session.stet knows who is flying and how far they've got, and frames.stet runs and draws each frame. device.stet finds the GPU, atlas.stet knows which moor is open, records.stet saves the logbook, and signs.stet places the signs.
- **A press** goes first to usher.stet, which decides what it may reach. The rules for clicks and double clicks, including which ones order a landing, are in presses.stet. steering.stet takes the presses, keys and orders that are for the flight, and stick.stet turns them into the booster's controls. zoom.stet has the zoom.
- **The views** are app.stet and hud/. Draw any new dialog with `BookletDialog`, which passes its presses to the usher. site/style.css lays out the panels for each shape of window, and the instruments, signs, result and logbook each have a sheet beside their view.
- **Tests** are beside the code that they check. Four files test the page as a whole: app.tests has whole flights, including the first flight above, pictures.tests has what's drawn, windows.tests has the layout, and farmers_gate.tests has the shut gate. The page's tests share the helpers in testing/, and the others share rules/helpers.tests.

The page uses Stet's look, icons, dialog, tooltips, shortcuts and data table. It leaves out toasts, because each of mission control's remarks replaces the last and stays up, as trouble with the logbook does. It leaves out extra/zoomable, which scales markup, because here a camera follows the booster and dragging steers. The keys that are held to fly don't go through shortcuts, which only hears presses.

`stet needs` lists one opt-out, `markup.attribute_text`. The game's own code never calls it. Stet's extra/data_table does, and that draws the logbook's table, so the opt-out is needed for as long as the table is.

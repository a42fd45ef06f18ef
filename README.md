# Sheep Will Not Move

Land a rocket booster on a frosty moor that fifty thousand sheep are standing on. They ignore you, but they'll walk to grass, and a low pass thaws some. Paint a trail out of one of the gold rings, let it draw the sheep away, then hurry back and drop in before your braking flame brings them home.

Mission control flies until you take over. The moors go on without end, with less fuel and often fewer walled folds to shelter in, and `?moor=7` in the address chooses one.

| To | Pointer | Keys |
|-|-|-|
| Fly somewhere | Click | Arrows, or WASD |
| Fly low, and thaw | Hold and drag | Space |
| Land | Double-click, or the Land button | L, and again to go around |
| Zoom | Wheel | M for the whole moor |
| Sound the siren | The Siren button | H |
| Start again, skip a moor, turn on the sound, get help | The toolbar | R, N, V, ? |

It's written in Stet, and needs a browser that has WebGPU.

    stet run      # serves it at http://127.0.0.1:8080
    stet prove    # proves the claims
    stet test     # takes about five minutes, since the page's tests draw in software

## The rules

The moor is a honeycomb of cells a meter apart. A cell is *barred* if it has water, a wall or part of a landed booster in it.

**No sheep is ever hurt.**
- Proved: there are always 50,000, no two share a cell, and none is in a barred cell. Every cell that the moor doesn't list as open starts barred, and stays so.
- Proved: the booster touches down only when no sheep is in its footprint and the moor calls that ground flat. If it's within two meters of a sheep's back, with that sheep in its footprint, it veers off. Once it has landed, the cells under its feet and engine are barred.
- Only tested: the geometry that says which cells are open, flat, in the footprint or under a foot, and that a booster which veers off stays in the air until it's over a pond.

**Sheep move only for grass and elbow room.**
- Proved: on its turn, a sheep stays put or steps to a neighboring cell that smells more strongly or is less crowded, and no other sheep moves. With no grass on the moor, nothing smells. Sounding the siren changes nothing in the mission.
- Only tested: that the smell leads to the grass and stops at walls, that the record of crowding keeps up with the sheep, that a flock with no grass comes to rest, and that a booster which thaws nothing makes no difference to it.

**Every moor can be landed on with the fuel given.**
- This is checked for each moor, before it's offered. An autopilot rehearses it, with the same sheep, wind, fuel and controls, and has to land with ten seconds to spare. If it doesn't, another layout is tried, and after sixteen you get the first moor again. It's proved that no moor comes out of a survey without such a rehearsal.
- Only tested: that the first moor passes, so that a survey has an answer, and that the page's flight goes as the rehearsal did.
- Proved: the tank never gains fuel, and each tick of flight takes just what the throttle burns.

**After touchdown, the flock closes around the legs, and one has a scratch.** This is only tested, as is the braking flame making the tastiest patch.

Nothing that's drawn is proved. A sheep's drawn body trails its cell as it walks, and leans away from its neighbors. The page's tests look in the picture for sheep and their heads, the scratch, frost, grass, walls, gates, trees, ponds, the splash, the rings, the siren, and the booster with its flame, legs and shadow. They play the sounds, but can't hear them.

## The code

It's all in site/src.

- rules/ has the world, and needs no browser. Start with mission.stet, and then field.stet and flock.stet.
- scene/ draws it. scene.stet has the order, and there are no images or meshes.
- flight.stet plays a mission in real time, with the camera and the radio. session.stet connects that to the page, whose views are app.stet and hud/.

The page uses Stet's look, icons, dialog, tooltips and shortcuts. It leaves out toasts, because each of mission control's remarks replaces the last and stays up. It leaves out extra/zoomable, which scales markup, because here a camera follows the booster and dragging steers. The keys that are held to fly don't go through shortcuts, which only hears presses.

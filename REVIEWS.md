# Reviews

## 2027-01-08, of commit 8b08f84

### Bugs, worst first

All were seen in the built page, in Chromium. Touch was Chromium's emulation, not a real phone.

1. **On a phone, the tap that takes over also presses Land or Shut gate, which weren't on the screen.**
   - Input: on a 360 × 640 touch screen, open moor 1 and let mission control fly for 2 s. Tap once, for 0.1 s, at (285, 600), which is on mission control's remark. Reload, and do the same at (168, 600).
   - Right: the tap takes over and flies there, and no more. No button was showing there, and the gate is to be shut only when somebody asks.
   - Seen: the first tap also ordered a landing, and with no other touch the flight ended in "The booster is in a pond". The second shut the farmer's gate for good: "0 of 200, shut".
2. **A double click on "Show me how" cancels the demonstration.**
   - Input: on moor 1, press R, Left and L, and wait for the result. Double-click "Show me how", with 0.2 s between the clicks.
   - Right: mission control flies, as after one click. A double click on "Try again" or "Next moor", beside it, counts as one.
   - Seen: the second click took over in midair. "Mission control is flying." was gone, and the person had a flight that was burning fuel and could win no rosettes.
3. **A double click that closes the help begins a waiting flight.**
   - Input: press R, click "How to fly", and double-click "Carry on", with 0.2 s between the clicks.
   - Right: the flight still waits, with 75 s, as it does after a double click on the logbook's "Carry on". README.md says that the second half of a double click doesn't begin it.
   - Seen: the flight began, and had 72 s three seconds later. A double click outside the help does the same.
4. **The key that sets a flight up also begins it, if it's held until it repeats.**
   - Input: let mission control land on moor 1, which takes 33 s. Press Left, and keep it down for over half a second, as one does to steer.
   - Right: the flight waits. README.md says "The click or key that sets a flight up doesn't also begin it."
   - Seen: it waited until the key's first repeat, and then began, with 72 s three seconds later.

### For the owner to decide

- **Shutting the gate "as I turn for home" can cost the flight.** README.md warns against asking too soon, but the help doesn't, and this is the moment that the ticket names. With the gate shut at that moment in mission control's usual flight, moors 1 to 20 end with tallies of 42 to 66, where they'd have had 200 or more. Moors 4, 7, 11, 12, 17 and 18 end in a pond.
- **A logbook that can't be read is replaced at the next landing,** as README.md says. With one that was cut short, moor 5's whole entry was lost with the rest, and the warning went away. The old text stays in the browser as `logbook.unread`, but the game can't get it back.
- **A second finger can't press a button.** While one finger holds a low pass, a tap on Shut gate does nothing. It works once the first finger is lifted.
- **On moor 216, another wall runs through the farmer's gate,** between its posts. On moor 898 one reaches into it. These are the only two of the first 1,000, and mission control still wins on both.

### Tried, and found sound

- Moors 1 to 1,000 were surveyed. None panicked, fell back to the first moor or needed more than five layouts.
- There were 360 flights on moors 1 to 60, most with the gate shut at a random moment, and many coming down late or off center. In all 216 that landed, the flock closed in, and one had a scratch within 8 s.
- On 14 moors, low passes went back and forth over the farmer's gate, which was shut partway. Every step was checked by separate geometry: the tally was exact, and no sheep crossed the shut gate, jumped or left open ground. No two shared a cell whenever that was sampled.
- On the page: the keys after Shut gate has been clicked, a key held across that click, Caps Lock, keys while the help is open, 25 quick skips, odd moor numbers and the largest, a logbook of 131 moors on a phone, and a landing with storage blocked.
- Not tried: a real GPU, other browsers, and listening to the sound.

## 2027-01-08, a second look, at commit 8148ae3

The code is the same as in the review above, so its four bugs still stand. These five are new.

### Bugs, worst first

All were seen in the built page, in Chromium, in a 1280 × 720 window unless another is given. The mouse and touch were emulated, so the script marked each second click as one, as a desktop does.

1. **A double click that closes the logbook or the help ditches the booster.**
   - Input: on moor 1, press R, and click twice on the moor, a second apart, to fly. Open the logbook, and double-click "Carry on", with 0.2 s between the clicks.
   - Right: the flight carries on, as it does after one click. The double click was on a button, and nobody asked to land.
   - Seen: Land turned to "Go around", and with no other touch the flight ended in "The booster is in a pond". The help's "Carry on" does the same. A double click outside either one also orders the landing, and so does a double tap on the logbook's "Carry on" on a phone.
2. **On a small phone that's held sideways, Siren, Shut gate and Land are off the screen.**
   - Input: on a 640 × 360 touch screen, which is the ticket's phone turned on its side, set up a flight on moor 1 and tap to begin it.
   - Right: all three can be read and pressed. The ticket says "The button fits on a phone", and a phone has no G key.
   - Seen: the buttons are 375 to 421 pixels down a window that's 360 high, and a swipe doesn't scroll to them. So the gate can't be shut without turning the phone. It's the same at 568 × 320. They fit at 641 × 360, and at 640 × 360 in flight with a mouse in place of touch.
3. **Clicking a ring and then at once dragging a trail from it orders a landing at the trail's end.**
   - Input: in flight on moor 1, click at (640, 300). Press there again 0.15 s later, drag 240 pixels to the right over 3 s, and let go. Those are the help's first two steps, done quickly.
   - Right: the booster thaws a trail and climbs, as it does if there's 0.7 s between the click and the press. A drag of three seconds isn't a double click.
   - Seen: letting go turned Land to "Go around", and the flight ended in "The booster is in a pond".
4. **The click that begins a flight doesn't fly to the place that was clicked.**
   - Input: on moor 2, press R. With the mouse still, click the very middle of the western ring, at (206, 486), for 0.1 s, at 60 frames a second. Wait 12 s.
   - Right: the booster hovers in the ring, over "Flat" ground. The picture was standing still, and the help says "Click a gold ring to fly there."
   - Seen: it stopped 10 m away, on the ring's rim, over "Unfit" ground. Of the nine rings on moors 1 and 2, a click of 0.1 s ends over unfit ground for four, and one of 0.15 s for seven. A click that takes no time is right for all nine.
5. **A click made while a steering key is down sends the booster somewhere else when the key comes up.**
   - Input: on moor 2, press R and Space, and wait 3 s. Hold Right, click at (200, 360) after 0.5 s, and let go of Right 3 s later.
   - Right: the booster coasts to a stop, as it does without the click, or else flies to the place that was clicked.
   - Seen: it turned round and flew about 90 m back, to whatever was under that pixel when the key came up. That was about 60 m from the place that was clicked.

### For the owner to decide

- **A double click on the Land button lands and then goes around,** so nothing happens. The help says to "double-click to land", though it means on the moor.
- **A double tap on "Try again" begins the flight if the taps are 15 pixels apart.** At 8 pixels it waits, as README.md says it should. A thumb can easily stray that far.

### Tried, and found sound

- A straight trail was flown out of each of the 202 rings on moors 1 to 45, and not only mission control's. After all 129 flights that landed, the flock closed in, and one had a scratch within 6 s.
- 60,000 layouts were made from seeds across the whole range. None panicked, and each had at least four rings, six ponds and three gates in field walls.
- On eight moors from 4 to 45, mission control's flight in the browser ended with just the fuel that it has in a native rehearsal, and with a tally over 200.
- A landing that couldn't be saved was saved by the next, even one that was no better. An open logbook followed another tab's as that was changed, spoiled and mended.
- On the page: the GPU crashing while the logbook is open, leaving and coming Back, skipping moors with the server gone, a window shrunk to one pixel and back, letting go of a drag over Land, and turning the sound on and off 21 times.
- Not tried: a real GPU, mouse or phone, other browsers, and listening to the sound.

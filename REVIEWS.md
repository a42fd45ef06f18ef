# Reviews

## 2027-01-08, of commit 8b08f84

### Bugs, worst first

All were seen in the built page, in Chromium. Touch was Chromium's emulation, not a real phone.

1. **On a phone, the tap that takes over also presses Land or Shut gate, which weren't on the screen.**
   - Input: on a 360 × 640 touch screen, open moor 1 and let mission control fly for 2 s. Tap once, for 0.1 s, at (285, 600), which is on mission control's remark. Reload, and do the same at (168, 600).
   - Right: the tap takes over and flies there, and no more. No button was showing there, and the gate is to be shut only when somebody asks.
   - Seen: the first tap also ordered a landing, and with no other touch the flight ended in "The booster is in a pond". The second shut the farmer's gate for good: "0 of 200, shut".
2. **A double click on "Show me how" cancels the demonstration.**
   - Input: on moor 1, press R, Left and L, and wait for the result. Double-click "Show me how", with 0.2 s between the clicks.
   - Right: mission control flies, as after one click. A double click on "Try again" or "Next moor", beside it, counts as one.
   - Seen: the second click took over in midair. "Mission control is flying." was gone, and the person had a flight that was burning fuel and could win no rosettes.
3. **A double click that closes the help begins a waiting flight.**
   - Input: press R, click "How to fly", and double-click "Carry on", with 0.2 s between the clicks.
   - Right: the flight still waits, with 75 s, as it does after a double click on the logbook's "Carry on". README.md says that the second half of a double click doesn't begin it.
   - Seen: the flight began, and had 72 s three seconds later. A double click outside the help does the same.
4. **The key that sets a flight up also begins it, if it's held until it repeats.**
   - Input: let mission control land on moor 1, which takes 33 s. Press Left, and keep it down for over half a second, as one does to steer.
   - Right: the flight waits. README.md says "The click or key that sets a flight up doesn't also begin it."
   - Seen: it waited until the key's first repeat, and then began, with 72 s three seconds later.

### For the owner to decide

- **Shutting the gate "as I turn for home" can cost the flight.** README.md warns against asking too soon, but the help doesn't, and this is the moment that the ticket names. With the gate shut at that moment in mission control's usual flight, moors 1 to 20 end with tallies of 42 to 66, where they'd have had 200 or more. Moors 4, 7, 11, 12, 17 and 18 end in a pond.
- **A logbook that can't be read is replaced at the next landing,** as README.md says. With one that was cut short, moor 5's whole entry was lost with the rest, and the warning went away. The old text stays in the browser as `logbook.unread`, but the game can't get it back.
- **A second finger can't press a button.** While one finger holds a low pass, a tap on Shut gate does nothing. It works once the first finger is lifted.
- **On moor 216, another wall runs through the farmer's gate,** between its posts. On moor 898 one reaches into it. These are the only two of the first 1,000, and mission control still wins on both.

### Tried, and found sound

- Moors 1 to 1,000 were surveyed. None panicked, fell back to the first moor or needed more than five layouts.
- There were 360 flights on moors 1 to 60, most with the gate shut at a random moment, and many coming down late or off center. In all 216 that landed, the flock closed in, and one had a scratch within 8 s.
- On 14 moors, low passes went back and forth over the farmer's gate, which was shut partway. Every step was checked by separate geometry: the tally was exact, and no sheep crossed the shut gate, jumped or left open ground. No two shared a cell whenever that was sampled.
- On the page: the keys after Shut gate has been clicked, a key held across that click, Caps Lock, keys while the help is open, 25 quick skips, odd moor numbers and the largest, a logbook of 131 moors on a phone, and a landing with storage blocked.
- Not tried: a real GPU, other browsers, and listening to the sound.

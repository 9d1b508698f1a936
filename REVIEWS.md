# Reviews

## 2027-01-08, of 470d006

I played the built page in headless Chromium against a separate model of the rules, for 2.9 million ticks of routes and random moves in all nine halls. That had 120 wins, 215 pupils seated by letting go, 2,108 Undos (only five while shut in) and 271 reloads. The positions, the sum, the register, the stars, and the advice to undo or let go always agreed, and no kept attempt was dropped.

I also tried real key, mouse and touch events, a phone both ways up, every Show me, Help over the result card, two tabs, Back and Forward, storage that's full or refused, and saves that were cut short or forged. I didn't try the sound, a real phone, saves from older versions or a search for unnoticed dead ends.

### Bugs

**1. After Back and Forward, the attempt plays on by itself, and can overwrite a later one.**
- Input: come to the game from another page. In the Music Room, take Dev and flip. While she's falling, press the mouse's Back button, and a few seconds later go Forward. Press nothing.
- Right answer: it's paused, with 0 bumps, as it is after a reload or a visit to another tab. README.md says "However the hall is opened, that attempt comes back paused".
- What it did: the fall and the clock went on at once, and she landed with "1 bump", which Undo can't take back.
- It can lose a rescue too. Flip in the Form Room, and go Back. In a second tab, start that hall again, seat Ada and pause, at 1 of 26. Go Forward in the first tab, press nothing for two seconds, and reload. It should be 1 of 26, since she hasn't played in that tab since. It was 0 of 26, and the second tab's attempt was gone.
- Left in the same way, Show me isn't paused either. And if → was held as she left, Wren comes back running with no key down.

**2. On a touch screen, a tap in the sum is ignored while another finger holds ← or →.**
- Input: on a 390 × 750 touch screen, come down with Ada in the Form Room. Hold ← with one finger, and tap Ada in the sum with another.
- Right answer: Wren lets go of Ada. README.md says "a tap on anything in the sum lets it go", and the Let go button does work with a second finger. On a phone, the sum is the only way to let go of anything but the latest piece.
- What it did: nothing, even once both fingers were lifted. Ada stayed in her arms, at +2.

### For the owner to decide

README.md allows each of these, and I saw each one.

1. **One key in a stale tab replaces a half-played hall.** Leave one tab on a fresh Form Room, and seat Ada in another. The first tab says "half played", but still shows a fresh hall. One press of ← there replaces the kept attempt, and after a reload it's 0 of 26. Should a tab that hasn't started pick up the kept attempt?
2. **Start again during Show me erases the player's own attempt,** which isn't on the screen, with no warning and no Undo. She may only have meant to watch again from the start.
3. **Q can go against the advice.** In the Music Room, take Dev and then Effie, and land a tile left of Dev's desk. The advice is "Let go of Dev, and they'll sit down.", but Q sends Effie back to the ceiling. The Let go button is the same command. Should the advice name the key, or Q prefer a pupil who would sit down?
4. **"Nothing here opens a way out" can be said of a hall that can still be won.** In the Kitchen's loft with only Priya and the dictionary, a last-moment flip coasts Wren and Priya down through the skylight, and wins. The flip has to come within about two ticks. Undo there takes back every move since she went up, with no redo.
5. **Two cases don't seat a pupil, though the ticket's words would:** one who was taken again on the floor, and Tariq from behind the Laboratory's last wall. Both follow older rules, which seems right.
6. **An edited save can seat a pupil who never landed, and wind the clock back.** I seated Ada from the ceiling that way. It only cheats whoever edits it.

## 2027-01-08, again, of 01f9fb2

I found no new bug. The code is as it was, so the two above are still open. I looked where that review didn't, on the built page in headless Chromium:

- **Older saves.** Stars and Mute from 649e065 and 577fd36 still open. So did 72 attempts played in 56a8cea, in which a pupil was let go beside their desk 79 times. Each came back as it was left, agreed with the old build through 3,468 Undos in all, and outlasted more play and a reload.
- **The sound,** measured at its output. It never passed a quarter of full volume, even with a key mashed. Mute holds after a reload and in another tab, the first key or tap is heard, and play goes on with no sound at all.
- **Dead ends,** by a search of which piece is in which part of the five halls with gates. It found unnoticed ones in all but the Cloister. It leaves out reach and momentum, so I played two of them, below.
- **Long attempts.** With a generated save of 30,000 moves, the page opens in just over two seconds, and a move takes about 17 ms.
- **Keys and screens:** Caps Lock, modifiers, other layouts, the focus after each dialog, double clicks, and 17 window sizes from 320 × 568 up.

I didn't try a real phone, another browser or a screen reader, and nobody has listened to the sound.

### For the owner to decide

README.md rules none of these out, and I saw each one.

1. **A hall can be lost with no warning, while the advice leads her on.**
   - In the Laboratory, take Tariq, the flour and Uma through the first window. Leave Tariq and the flour, and pass the second with Uma at +1. Pass the third with Uma, the dumbbell and the cloud, and seat her. Nothing left makes +1, so Tariq can't be reached. But the cloud and the cat still open the third window, so she isn't shut in, and is told "Flip, and you'll fall up toward your classmates."
   - In the Kitchen, carry the cauldron, the cat and the flour down, and nobody else. The advice is the same, but only a trick at a gate could now get all three pupils down, since a trip up carries +3 at most and a trip down takes at least that. If she goes up and is shut in, Undo brings her back to this same dead end.
2. **Tab and then Space erases the attempt.** Tab is next to Q and 1, and it puts the focus on Start again, while play goes on. With Ada and Bo seated, press Tab in place of Q, and then Space to flip: it's 0 of 26, and neither Undo nor a reload brings them back. Should Start again ask first, or be something that Undo takes back?
3. **The advice says "Just right" when a bump is coming.** In the Kitchen, drop through the trapdoor with Otto and the cauldron, and let the cauldron go halfway down, as the blackboard suggests. Falling at 6.1, she's told "Just right. Float down to the floor." She lands at 3.8, with a bump that Undo doesn't wipe. Should the advice mind her speed?
4. **On a short phone, some controls are off the screen.** At 375 × 553, all six buttons are below the edge until she scrolls, though an earlier ticket asked for an Undo "which a phone shows without scrolling". On its side at 844 × 340, the sum is below the edge, and scrolling to it hides the hall's ceiling. The sum is a phone's only way to let go of an earlier piece.
5. **With a Russian layout, the letter keys do nothing.** I tried D, Q, U and Shift R. Help still names them, and she has to use the mouse or change her layout.
6. **A double click acts on whatever has moved under it.** On Effie in the sum, it lets go of Finn too. On the Belfry's line at 390 × 750, the second tap lands among the buttons, and sets the kept attempt running.

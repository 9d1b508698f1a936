# Reviews

## 2027-01-08, of 470d006

I played the built page in headless Chromium against a separate model of the rules, for 2.9 million ticks of routes and random moves in all nine halls. That had 120 wins, 215 pupils seated by letting go, 2,108 Undos (only five while shut in) and 271 reloads. The positions, the sum, the register, the stars, and the advice to undo or let go always agreed, and no kept attempt was dropped.

I also tried real key, mouse and touch events, a phone both ways up, every Show me, Help over the result card, two tabs, Back and Forward, storage that's full or refused, and saves that were cut short or forged. I didn't try the sound, a real phone, saves from older versions or a search for unnoticed dead ends.

### Bugs

**1. After Back and Forward, the attempt plays on by itself, and can overwrite a later one.**
- Input: come to the game from another page. In the Music Room, take Dev and flip. While she's falling, press the mouse's Back button, and a few seconds later go Forward. Press nothing.
- Right answer: it's paused, with 0 bumps, as it is after a reload or a visit to another tab. README.md says "However the hall is opened, that attempt comes back paused".
- What it did: the fall and the clock went on at once, and she landed with "1 bump", which Undo can't take back.
- It can lose a rescue too. Flip in the Form Room, and go Back. In a second tab, start that hall again, seat Ada and pause, at 1 of 26. Go Forward in the first tab, press nothing for two seconds, and reload. It should be 1 of 26, since she hasn't played in that tab since. It was 0 of 26, and the second tab's attempt was gone.
- Left in the same way, Show me isn't paused either. And if → was held as she left, Wren comes back running with no key down.

**2. On a touch screen, a tap in the sum is ignored while another finger holds ← or →.**
- Input: on a 390 × 750 touch screen, come down with Ada in the Form Room. Hold ← with one finger, and tap Ada in the sum with another.
- Right answer: Wren lets go of Ada. README.md says "a tap on anything in the sum lets it go", and the Let go button does work with a second finger. On a phone, the sum is the only way to let go of anything but the latest piece.
- What it did: nothing, even once both fingers were lifted. Ada stayed in her arms, at +2.

### For the owner to decide

README.md allows each of these, and I saw each one.

1. **One key in a stale tab replaces a half-played hall.** Leave one tab on a fresh Form Room, and seat Ada in another. The first tab says "half played", but still shows a fresh hall. One press of ← there replaces the kept attempt, and after a reload it's 0 of 26. Should a tab that hasn't started pick up the kept attempt?
2. **Start again during Show me erases the player's own attempt,** which isn't on the screen, with no warning and no Undo. She may only have meant to watch again from the start.
3. **Q can go against the advice.** In the Music Room, take Dev and then Effie, and land a tile left of Dev's desk. The advice is "Let go of Dev, and they'll sit down.", but Q sends Effie back to the ceiling. The Let go button is the same command. Should the advice name the key, or Q prefer a pupil who would sit down?
4. **"Nothing here opens a way out" can be said of a hall that can still be won.** In the Kitchen's loft with only Priya and the dictionary, a last-moment flip coasts Wren and Priya down through the skylight, and wins. The flip has to come within about two ticks. Undo there takes back every move since she went up, with no redo.
5. **Two cases don't seat a pupil, though the ticket's words would:** one who was taken again on the floor, and Tariq from behind the Laboratory's last wall. Both follow older rules, which seems right.
6. **An edited save can seat a pupil who never landed, and wind the clock back.** I seated Ada from the ceiling that way. It only cheats whoever edits it.

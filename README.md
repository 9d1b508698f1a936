# Down from the Ceiling

The levitation lesson went too well, and all 26 of Wren's classmates are stuck overhead in nine halls. Flip her gravity, take hold of them, and find a balance that brings each one gently back to their desk. A dictionary helps, and so does the school cat.

It's a game in HTML and SVG, written in Stet. Stet's pages are experimental, and this one has only been tried in Chromium.

    stet run --watch    # serves it, with Node 22.15 or later
    stet prove
    stet test

## Playing

| | |
|-|-|
| ← → or A D | Run, or steer in the air |
| Space, or ↑ ↓ | Flip Wren's own weight between +4 and −4 |
| E | Take a classmate or a thing. She can hold three |
| Q, or 1 2 3 | Let go of the latest, or of that one |
| P | Pause |
| Shift R | Start the hall again |

A touch screen has buttons under the hall, and a tap on anything in the sum lets it go. Plus pulls down, and minus pulls up. A fall speeds up until it matches the pull, and a landing at 2.5 or less is gentle. A harder one shakes her classmates loose. Windows and hatches open to the pull that's written on them. Some work only one way, so it's possible to get stuck and have to start the hall again.

The register opens any hall, and **Show me** plays a way through it without disturbing your own attempt. A hall has a star for finishing, one for no bumps and one for beating the bell. The browser keeps your stars, but not a hall that's half played. When you play a finished hall again, its pupils go back on the ceiling and off the register until you rescue them or leave.

## The rules that it keeps

The brief says both that Wren lends her gravity to what she holds, and that what she holds adds its weight to hers. Here a flip reverses only her own weight, and whatever she holds travels with her under the total.

**Her pull is the exact sum of the weights that she holds, including her own.**
- Proved: the sum holds after every flip, take and release, and it's that pull which moves her in the air.
- Only tested: that the slate and the tag over her head show it.

**Each hall contains a load that can bring its heaviest pupil down.**
- Proved: a hall can be made if, and only if, each of its pupils has one or two things there that make her pull positive. A positive pull starts her falling.
- Only tested: that she can reach the load and get it through the gates. A test plays each of the nine halls to the end, before the bell and without a bump.

**A pupil counts as rescued only after a gentle landing.**
- Proved: whoever joins an attempt's register was in her arms when she came down on a floor at 2.5 or less, and she hasn't left the floor since. A harder landing rescues nobody, and nobody is struck off during an attempt.
- Only tested: that a gentle landing does lead to a rescue, that it has to be at the pupil's own desk, and that the page's register shows the attempt and the halls that were finished before.

It's also proved that a gentle fall stays gentle under a pull of 1 or 2, and that a move never ends inside something that was in its way. Which walls and gates are in the way is only tested. The proofs are about calls that return, and don't rule out a panic.

The controls, the advice, the stars, saving, and that no piece is lost or doubled are only tested. The sounds are played in tests, but nothing checks how they sound.

## The code

| In site/src | |
|-|-|
| rules/ | The game, in whole numbers, with no vars or views. The three rules are in arms.stet, hall.stet and game.stet, and the halls' plans are in halls.stet |
| session.stet, controls.stet | The game that's being played, its clock and its keys |
| feedback.stet, coach.stet, sound.stet | What the page says and plays in answer |
| art/ | The SVG drawings |
| panels/ | The slate, the register, the buttons and the dialogs |

It uses Stet's look, icons, dialog and shortcuts. The keys for running are handled by hand, since they're held and a shortcut is only pressed. The register isn't an extra/data_table, since it's nine buttons in a fixed order, with nothing to sort or filter. Remarks aren't toasts, since they come every few seconds and each should replace the last, in the line that the player is already reading.

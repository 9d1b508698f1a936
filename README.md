# Down from the Ceiling

The levitation lesson went too well, and all 26 of Wren's classmates are stuck overhead in nine halls. Flip her gravity, take hold of them, and find a balance that brings each one gently back to their desk. A dictionary helps, and so does the school cat.

It's a game in HTML and SVG, written in Stet. Stet's pages are experimental, and this one has only been tried in Chromium.

    stet run --watch    # serves it, with Node 22.15 or later
    stet prove
    stet test

## Playing

| | |
|-|-|
| ← → or A D | Run, or steer in the air |
| Space, or ↑ ↓ | Flip Wren's own weight between +4 and −4 |
| E | Take a classmate or a thing. She can hold three |
| Q, or 1 2 3 | Let go of the latest, or of that one |
| P | Pause |
| Shift R | Start the hall again |

A touch screen has buttons under the hall, and a tap on anything in the sum lets it go. Plus pulls down, and minus pulls up. A fall speeds up until it matches the pull, and a landing at 2.5 or less is gentle. A harder one shakes her classmates loose. Windows and hatches open to the pull that's written on them. Some work only one way, so it's possible to get stuck and have to start the hall again.

The register opens any hall, and **Show me** plays a way through it without disturbing your own attempt. A hall has a star for finishing, one for no bumps and one for beating the bell. The browser keeps your stars, but not a hall that's half played. When you play a finished hall again, its pupils go back on the ceiling and off the register until you rescue them or leave.

## The rules that it keeps

The brief says both that Wren lends her gravity to what she holds, and that what she holds adds its weight to hers. Here a flip reverses only her own weight, and whatever she holds travels with her under the total.

**Her pull is the exact sum of the weights that she holds, including her own.**
- Proved: the sum always holds, and it's that pull which moves her in the air. A flip changes only her own weight, and taking or letting go moves just the one piece.
- Only tested: that she takes the nearest piece in reach, and that the slate and the tag over her head show the sum.

**Each hall contains a load that can bring its heaviest pupil down.**
- Proved: a hall can be made if, and only if, nobody is in it twice and each of its pupils has a load there. A load is one or more things that fit in her arms along with the pupil, and make her pull positive. A positive pull starts her falling.
- Proved: a game starts with every piece of its hall, in its place. However it's played, each piece is loose, held or seated, and none is lost or doubled. So each pupil always has a load among what's loose and what she holds.
- Checked at every build, and not proved: that she can reach a load and use it. A hall only gets into the school with a route, which is played in a real game and has to seat every pupil while her pull with them is positive. So the build stops at a hall whose only load is walled off, or is an anvil that she can't lift. That covers the start of a hall. Later, a player can still leave a load where she can't get it back.
- Only tested: that a hall has what's drawn on its plan, that it has a wall all the way around, and that its route beats the bell without a bump.

**A pupil counts as rescued only after a gentle landing.**
- Proved: whoever joins an attempt's register was in her arms when she came down at 2.5 or less, on a wall or a shut gate. She hasn't left the floor since, and is at that pupil's own desk. A harder landing rescues nobody, and nobody is struck off during an attempt.
- Proved: a gentle landing counts for every pupil in her arms, until she leaves the floor or lets them go. At their desk they're then seated, one to a tick.
- Proved: everyone on an attempt's register belongs to that hall, and is on it once. The hall is won exactly when all of its pupils are on it, and only a won attempt is recorded as finishing a hall.
- Proved: the school's register has just this attempt's rescues and the pupils of the other finished halls.
- Only tested: that the page gives those rules the player's own attempt and lesson, and shows their answers. A saved report is taken on trust.

**Walls and shut gates are in the way.**
- Proved: neither Wren nor a loose piece ever enters or jumps a wall, or a gate that's shut to it, from any side or at any speed. A gate answers to Wren's whole pull, and to a loose piece's own weight. Whatever is already inside a gate when it shuts may go on through.
- Proved: a move is only cut short by a wall or a shut gate of the room that it's made in.
- Only tested: that Wren does get through the halls' open gates, that nothing starts inside a wall, and what the breezes do.

It's also proved that a gentle fall stays gentle under a pull of 1 or 2. The proofs are about calls that return, and don't rule out a panic. They take the weights, the three holds and the limit of 2.5 from the code, so only tests would notice if the limit changed.

The controls, the advice, the stars and saving are only tested. Other tests play all nine halls at random, against a list of each hall's contents and a referee that keeps its own register. The sounds are played in tests, but nothing checks how they sound.

## The code

| In site/src | |
|-|-|
| rules/ | The game, in whole numbers, with no vars or views. The three rules are in arms.stet, hall.stet and game.stet, and the halls' plans and routes are in halls.stet. solution.stet checks the routes, and proofs/ has the lemmas |
| session.stet, controls.stet | The game that's being played, its clock and its keys |
| feedback.stet, coach.stet, sound.stet | What the page says and plays in answer |
| art/ | The SVG drawings |
| panels/ | The slate, the register, the buttons and the dialogs |

It uses Stet's look, icons, dialog and shortcuts. The keys for running are handled by hand, since they're held and a shortcut is only pressed. The register isn't an extra/data_table, since it's nine buttons in a fixed order, with nothing to sort or filter. Remarks aren't toasts, since they come every few seconds and each should replace the last, in the line that the player is already reading.

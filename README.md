# Down from the Ceiling

The levitation lesson went too well, and all 26 of Wren's classmates are stuck overhead in nine halls. Flip her gravity, take hold of them, and find a balance that brings each one gently back to their desk. A dictionary helps, and so does the school cat.

It's a game in HTML and SVG, written in Stet. Stet's pages are experimental, and this one has only been tried in Chromium.

    stet run --watch    # serves it, with Node 22.15 or later
    stet prove
    stet test --scripts

## Playing

| | |
|-|-|
| ← → or A D | Run, or steer in the air |
| Space, or ↑ ↓ | Flip Wren's own weight between +4 and −4 |
| E | Take a classmate or a thing. She can hold three |
| Q, or 1 2 3 | Let go of the latest, or of that one. Beside their desk, a classmate sits down |
| U | Undo the latest flip, take or let go |
| P | Pause |
| Shift R | Start the hall again, with no question |

A touch screen has buttons under the hall, Undo among them, and a tap on a piece in the sum lets it go, or on Wren flips her. That tap acts once, as the finger lifts, whatever other fingers are doing, and a swipe doesn't count. Plus pulls down, and minus pulls up. A fall speeds up until it matches the pull, and a landing at 2.5 or less is gentle. A harder one shakes her classmates loose. At a pull of 1 or 2, the advice is "Still too fast" in place of "Just right" while she's falling faster than 2.5, however far off the floor is. Windows and hatches open to the pull that's written on them. Some are meant to work only one way, so it's possible to get stuck and have to undo, or start the hall again. The advice says so while she's shut in, by the rule below. Other dead ends go unnoticed.

On a touch screen of at least 375 × 553 or 844 × 340, the hall, the advice, the sum and the six buttons all show without scrolling, and the weights and the gates' signs are at least 9 pixels high. On a short, wide one, the advice and the sum are beside the hall, and Start again, Show me and Help are under the buttons. No banner covers the clock or the bumps.

**A classmate can take the last step.** After a gentle landing, Wren seats a pupil by walking onto their desk, or by letting go of them while she stands level with it and no more than two tiles from touching it, on either side. They sit down at once, and it's a rescue like any other, which one Undo takes back unless it won the hall. While letting go would seat somebody, the advice names the first such pupil in her arms, unless she's shut in. If they aren't the latest piece, which is what Q lets go of, it says to press their number or tap them in the sum. Two of the rules below come first, and where they do, the pupil floats up as they would anywhere else:
- The pupil must have landed gently in her arms. One whom she took while standing there, or let go and took again, still needs a landing.
- No wall may be in the way, nor a gate that's shut to the pupil's own weight. So Tariq can't sit down through the Laboratory's last wall, though his desk is only a tile beyond it.

The register opens any hall, and **Show me** plays a way through it without disturbing your own attempt. P, its Pause button, Help and leaving the window all pause it, and only P or Carry on resumes it. A hall has a star for finishing, one for no bumps and one for beating the bell, and they can come from different attempts. When you open a finished hall afresh, its pupils go back on the ceiling, but stay on the register until the move that starts the clock. Then they're off it until you rescue them, start again or leave.

**Start again** can't be undone. So in a half-played hall, the button pauses and asks first. Space or Enter straight away, or Escape, keeps the attempt, paused. It also asks if only another tab has played the hall, since that attempt would be erased. In any other hall it acts at once, as Shift R always does. During Show me, both just play the demonstration from its start.

**Undo** puts the hall back to just before the latest flip, take or let go, and pauses. Everything goes back but the clock and the bumps. Each press goes back one more move, as far as the first, and there's no redo. While she's shut in, one press goes back to the latest of those moments when she wasn't. It does nothing during Show me, or once the hall is won.

**Each hall keeps its own attempt,** from the move that starts its clock until it's won or started again, and the register calls it "half played". However the hall is opened, that attempt comes back paused, with its clock, bumps and moves to undo. A hall that isn't open counts all its pupils if it has been finished, and otherwise those seated in its kept attempt.
- The browser keeps your stars and these attempts. A reload in mid-play may lose up to a second, but never a move, a rescue or a bump. Show me is never kept.
- A new visit opens the hall that was last open if that has a kept attempt, and otherwise the first that's unfinished.
- An attempt that was kept before classmates could take the last step comes back as it was played, so a pupil who floated up then isn't seated now.
- A kept attempt that can't be read, or that breaks the game's rules, is dropped, and its hall starts afresh.
- If the browser won't save, attempts last until the page is closed or reloaded. That hall's older save is removed, since it may lack a move or a bump. A browser has room for tens of thousands of moves in all.
- However she leaves the page, even by the browser's Back, her attempt and Show me come back paused, with no key held. A key that's still repeating doesn't end a pause.
- If two tabs play one hall, each goes on with its own attempt, and the later save wins, even from a tab that sat idle. A paused tab saves nothing until she plays or undoes.
- A click on the open hall's line pauses her attempt, and ends Show me.

If the browser suspends the sound, your next key press or tap wakes it, unless it's muted. If the browser refuses, play goes on silently, and only the latest tune is heard when it does wake.

## The rules that it keeps

The proofs are about the game's rules, and not the page. It's only tested that the page plays your attempt by those rules, gives them the right hall and saves, and shows their answers. A tick is a sixtieth of a second, and a piece is a pupil or a thing.

**Her pull is the exact sum of the weights that she holds, including her own.** A flip reverses only her own weight.
- Proved: the sum always holds, and it's that pull which moves her up or down. In the air, her speed gets nearer to her pull at each tick, and never passes it. A loose piece follows its own weight in the same way. A flip changes only her own weight, and taking or letting go moves just the one piece.
- Only tested: running, how quickly her speed changes, that she takes the nearest piece in reach, and that the slate and the tag over her head show the sum.

**Each hall contains a load that can bring its heaviest pupil down.**
- Proved: a hall can be made if, and only if, nobody is in it twice and each of its pupils has a load there. A load is one or more things that fit in her arms along with the pupil, and make her pull positive. A positive pull starts her falling.
- Proved: a game starts with every piece of its hall, in its place. However it's played, each piece is loose, held or seated, and none is lost or doubled. So each pupil always has a load among what's loose and what she holds. A piece that comes loose from her arms is ready to be taken again within two seconds.
- Checked at every build, and not proved: that she can reach a load and use it, for each pupil who needs one. A hall only gets into the school with a route, which is played in a real game and has to seat every pupil while her pull with them is positive. So the build stops if such a pupil's only load is walled off, or is an anvil that she can't lift. It also stops if a change to the physics breaks a route. Where Wren's own weight is enough, as in the first two halls, nothing checks that the load can be reached. And it only covers the start of a hall, since she can leave a load where she can't get back to it.
- Only tested: that a hall has what's drawn on its plan, that it has a wall all the way around, and that its route beats the bell without a bump.

**A pupil counts as rescued only after a gentle landing.**
- Proved: whoever is rescued in play was in her arms when she landed at 2.5 or less. She hasn't left the floor since, and she's at that pupil's own desk, or lets go of them beside it. A harder landing rescues nobody, and only Undo takes a rescue back. Rescues that are read from a save have a weaker check, under the last rule.
- Proved: she lands in the tick that her feet touch a wall or a shut gate. She only leaves the floor by rising from it or by having none under her, and not by becoming weightless.
- Proved: a gentle landing counts for every pupil in her arms, until she leaves the floor or lets them go. At their desk they're then seated, one to a tick.
- Proved: letting go seats a pupil exactly when they've had that landing, she's level with their own desk, and they could touch it by going two tiles or less, without entering a wall or a gate that's shut to their weight. It seats nobody else, and she stays where she is with whatever else she holds. The size of a tile is taken from the code.
- Only tested: that a rescue by letting go is shown, kept and can win the hall like any other, that doing as the advice says seats the pupil whom it names, and that Show me never seats anybody that way.
- Only tested: that a hard landing with a pupil counts as a bump and shakes them loose, and that nothing else counts as one.
- Proved: everyone on an attempt's register belongs to that hall, and is on it once. The hall is won exactly when all of its pupils are on it, and only a won attempt is recorded as finishing a hall.
- Proved: the school's register has just this attempt's rescues, the pupils of the finished halls, and those seated in the other halls' kept attempts. A finished hall is left out while it's open with an attempt under way.
- Only tested: that an attempt is under way from her first move. The saved stars, and so which halls are finished, are taken on trust.

**Walls and shut gates are in the way.** A gate answers to her pull, and not to the way that she's moving, so coasting down through a skylight after a last-moment flip is a fair trick. So is taking a pupil again inside a window.
- Proved: neither Wren nor a loose piece ever enters or jumps a wall, or a gate that's shut to it, from any side or at any speed. A gate answers to Wren's whole pull, and to a loose piece's own weight. Whatever is already inside a gate when it shuts may go on through.
- Proved: only a wall or a shut gate stops a rise or a fall.
- Proved: a gate is marked as shut exactly when it would stop her.
- Only tested: that a gate is drawn as it's marked, that nothing else stops her running, that she does get through the halls' open gates, by coasting too, that nothing starts inside a wall, and what the breezes do.

**She's told to undo or start again for just as long as she's shut in.** Walls and gates divide a hall into parts, and a piece that's in one of her part's gates counts as in her part. A way out is a window from either side, a trapdoor from above or a skylight from below. She can still move, the clock still runs, and no load goes back by itself.
- Proved: the advice is "Nothing here opens a way out. Undo, or start the hall again." exactly when all of these hold. She isn't inside a gate. A pupil who isn't seated, or that pupil's desk, is outside her part. And no choice of up to three pieces in her part, held or loose, opens a way out, with her own weight either way.
- Only tested: finding the parts, which one she or a desk is in, which gates are a part's and which of those lead out, and that a remark, such as "Bump!", briefly takes the advice's place. A slow model checks the whole rule with everything scattered at random, and Show me is never shut in.
- Other dead ends go unnoticed. The rule doesn't ask whether she can reach or lift those pieces, whether a way out leads anywhere useful, or whether she has a load for a pupil who's in there with her.

**Once she's told "Just right", she lands gently if she presses nothing more.**
- Proved: she's only told so while she's off the floor, with a pull of 1 or 2, and falling no faster than 2.5. Until she makes another move, each tick then either keeps all of that true or lands her gently, with no bump, however she steers.
- Only tested: that she does reach the floor, and when she's told "Just right" or "Still too fast" rather than something else.

**Undoing or coming back only puts a hall as it really was,** apart from the clock and the bumps.
- Proved: a flip, take or let go remembers the hall just as it was, if it changed anything, and running remembers nothing. Undo puts back the latest such moment. If she's shut in, it puts back the latest when she wasn't, or failing that the first. It forgets that move and the later ones, leaves the clock and the bumps alone, and does nothing once the hall is won.
- Proved: the record that's made of one moment gives back exactly that moment, or is refused. Writing those records as text, and reading them back into an attempt, is only tested.
- Proved: whatever was saved, an attempt that's read back belongs to its hall, isn't won, and seats nobody who isn't in her arms after one of its saved moves. Like any game, its pull is the sum, and no piece is lost or doubled.
- Only tested: that a real attempt is never dropped, even one from before the last step, and that one is dropped if something is in a wall or too fast, or a moment can't follow the one before. A save isn't played through again, so someone who edits one could move a piece, lower the clock or the bumps, or seat a pupil who never landed.
- Only tested: when the page saves, which hall it opens, two tabs, a browser that won't save, and that none of this touches the stars. test/leaving.mjs leaves the page in six ways, and checks that nothing then moves or is saved until she plays. test/long.mjs times a move and the page's opening with nine long attempts.

It's also proved that a gentle fall stays gentle under a pull of 1 or 2, and that recording an attempt takes no star away and changes no other hall's. The proofs are about calls that return, and don't rule out a panic. They take the weights, the three holds and the limit of 2.5 from the code, so only tests would notice if the limit changed.

The controls, the rest of the advice, what earns a star, keeping a better result and saving are only tested. So is Show me: that it pauses, and that nothing you do during it changes your own attempt or stars. So is Start again's question, by a test that presses every control twice. Other tests play all nine halls at random, against a list of each hall's contents and a referee that keeps its own register. The sounds are played in tests, but nothing checks how they sound. test/sound.mjs has Chromium suspend the sound, and checks that it wakes. Nobody has tried that on Safari. test/layout.mjs measures the weights and the gates' signs on a phone, and checks that the game fits touch screens of about a hundred sizes.

## The code

| In site/src | |
|-|-|
| rules/ | The game, in whole numbers, with no vars or views. The three rules are in arms.stet, hall.stet and game.stet, and the halls' plans and routes are in halls.stet. solution.stet checks the routes, parts.stet and shut_in.stet tell when she's shut in, and proofs/ has the lemmas. attempt.stet has Undo, snapshot.stet and transcript.stet say how an attempt is saved, and possible.stet checks one that's read back |
| session.stet, controls.stet | The game that's being played, its clock and its keys |
| shelf.stet | Each hall's kept attempt, in the browser's storage |
| feedback.stet, coach.stet, sound.stet | What the page says and plays in answer |
| art/ | The SVG drawings |
| panels/ | The slate, the register, the buttons and the dialogs |

It uses Stet's look, icons, dialog and shortcuts. The keys for running are handled by hand, since they're held and a shortcut is only pressed. The register isn't an extra/data_table, since it's nine buttons in a fixed order, with nothing to sort or filter. Remarks aren't toasts, since they come every few seconds and each should replace the last, in the line that the player is already reading.

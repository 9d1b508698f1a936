# Down from the Ceiling

The levitation lesson went too well, and all 26 of Wren's classmates are stuck overhead in nine halls. You play Wren. Flip her gravity, take hold of them, and find a balance of weights that brings each one gently back to their desk. It's a game about adding signed numbers, made of HTML and SVG and written in Stet.

## Run it, and rescue Ada

With Stet and Node 22.15 or later, run this in the project's folder:

    stet run

Open http://127.0.0.1:8080. On a first visit, Wren is on the floor of the Form Room.

1. Hold → for half a second, so that she stands under Ada.
2. Press Space, and wait until she has fallen up to the ceiling. The line under the hall says "Take Ada, and your pull will be −6."
3. Press E to take Ada, and then Space. Wren's +4 and Ada's −2 make +2, so they sink slowly.
4. Wait until they land. The line says "Let go of Ada, and they'll sit down."
5. Press Q. It says "Ada is safely down.", and the list of pupils says "1 of 26 present".

## How to play

A **piece** is a pupil or a thing, such as a dictionary or the school cat, and each has a weight. Plus pulls down, and minus pulls up. Wren's **pull** is her own weight added to those that she holds, and the slate by the hall shows that as **the sum**. A **gate** is a window, a trapdoor or a skylight, and opens to the pull that's written on it. The **advice** is the line that says what to do next, and the **register** lists the halls and ticks off the rescued pupils. A **tile** is a little wider than Wren.

| Keys | What they do |
|-|-|
| ← → or A D | Run, or steer in the air |
| Space, or ↑ ↓ | Flip Wren's own weight between +4 and −4 |
| E | Take the nearest piece in reach. She can hold three |
| Q, or 1 2 3 | Let go of the latest piece, or of that one |
| U | Undo |
| P | Pause, or carry on |
| Shift R | Start the hall again |

A touch screen has buttons under the hall. A tap on a piece in the sum lets it go, and one on Wren there flips her. That tap acts once, as the finger lifts, whatever other fingers are doing, and a swipe doesn't count.

## The rules, and how sure each one is

A rule that's **proved** holds for every input. The proofs are about the game's rules and not the page, so it's only tested that the page follows them, gives them the right hall and saves, and shows their answers. They take the weights, the three holds, the size of a tile and the gentle speed from the code, and they're about calls that return, so they don't rule out a panic. A **tick** is a sixtieth of a second.

### Her pull

- Proved: her pull is always the exact sum, and it's what moves her up or down. In the air, her speed gets nearer to her pull at each tick, and never passes it. A loose piece follows its own weight in the same way, so a pupil who's let go and doesn't sit down floats back up.
- Proved: a flip changes only her own weight, and taking or letting go moves just the one piece. A piece that comes loose from her arms can be taken again within two seconds.
- Only tested: running, how quickly her speed changes, which piece is nearest, and what the breezes do.

### Each hall has a load for its heaviest pupil

A **load** is one or more things that fit in her arms along with a pupil, and make her pull positive.

- Proved: a hall can be made if, and only if, nobody is in it twice and each of its pupils has a load there. A positive pull starts her falling.
- Proved: a game starts with every piece in its place, and none is ever lost or doubled. So each pupil always has a load among what's loose and what she holds.
- Checked at every build: each hall has a route, which is played in a real game and must seat every pupil while her pull with them is positive. That doesn't show that a load can be reached where her own weight is enough, or once she has left it somewhere.
- Only tested: a hall has what's drawn on its plan, with a wall all around it and nothing inside a wall. Its route earns all three stars.

### Only a gentle landing rescues a pupil

A landing is **gentle** at a speed of 2.5 or less.

- Proved: a fall that's gentle stays so under a pull of 1 or 2.
- Proved: she lands in the tick that her feet touch a wall or a shut gate. She only leaves the floor by rising or by having none under her, and not by becoming weightless.
- Proved: a gentle landing counts for every pupil in her arms, until she leaves the floor or lets them go. Nobody is rescued in play without one, so a pupil whom she takes while standing on the floor still needs it.
- Proved: such a pupil sits down when she reaches their own desk, one pupil to a tick. They also sit down if she lets go of them level with it, when they could touch it by going two tiles or less. No wall may be in the way, nor a gate that's shut to their own weight. She stays where she is, with whatever else she holds. Nothing else in play seats anybody, and only Undo takes a rescue back.
- Proved: an attempt rescues only its own hall's pupils, once each, and is won exactly when it has them all. Only a won attempt finishes a hall.
- Only tested: a harder landing with a pupil is a **bump**, which shakes her pupils loose, and nothing else counts as one.

### Walls and gates

A gate answers to her pull, and not to the way that she's moving. So it's fair to coast down through a skylight after a last-moment flip, or to take a pupil again inside a window.

- Proved: neither Wren nor a loose piece ever enters or jumps a wall, or a gate that's shut to it. A loose piece opens a gate by its own weight, and whatever is inside a gate when it shuts may go on through. Nothing else stops a rise or a fall, and a gate is marked as shut exactly when it would stop her.
- Only tested: nothing else stops her running, and she does get through the halls' open gates.

Some gates work only one way, so she can get stuck. Walls and gates divide a hall into **parts**, and a piece that's in one of her part's gates counts as in her part. A way out is a window from either side, a trapdoor from above or a skylight from below. She's **shut in** when all of these hold:

1. She isn't inside a gate.
2. A pupil who isn't seated, or that pupil's desk, is outside her part.
3. No choice of up to three pieces in her part, held or loose, opens a way out, with her own weight either way.

She can then still move, the clock still runs, and no load goes back by itself.

### The advice

- Proved: it's "Nothing here opens a way out. Undo, or start the hall again." exactly when she's shut in. Finding the parts, what lies in them and which gates lead out of them is only tested.
- Proved: it's only "Just right" while she's off the floor, with a pull of 1 or 2, and falling no faster than 2.5. However she steers, that stays true until she lands gently, unless she flips, takes or lets go. That she does reach the floor is only tested.
- Only tested: if she's falling faster than that at such a pull, it's "Still too fast", however far off the floor is.
- Only tested: while letting go would seat somebody, it names the first such pupil in her arms, unless she's shut in. If they aren't the latest piece, it says to press their number or tap them in the sum. Doing as it says seats that pupil.
- Only tested: the rest of the advice, and that a remark such as "Bump!" briefly takes its place.

### Undo

- Proved: Undo puts the hall back to just before her latest flip, take or let go that changed anything. Everything goes back but the clock and the bumps. Each press goes back one more move, and there's no redo. If she's shut in, one press goes back to the latest such moment when she wasn't, or failing that to the first. It does nothing once the hall is won.
- Only tested: Undo also pauses the game.

### The register and the stars

- Proved: the register counts this attempt's rescues. Each other hall counts all its pupils if it has been finished, and otherwise those seated in its kept attempt. A finished hall that's open counts in full until an attempt there is under way.
- Proved: recording an attempt takes no star away, and changes no other hall's.
- Only tested: an attempt is under way from her first move, which starts its clock. A hall has a star for finishing, one for no bumps and one for beating the bell, and they can come from different attempts. Play goes on after the bell.
- Only tested: the register opens any hall. A click on the open hall's line pauses her attempt, and ends Show me.

### Pausing, Show me and starting again

All of this is only tested.

- P, Help and leaving the page in any way all pause the game, and release any held key. P, Carry on or her next move ends the pause, but a key that's still repeating doesn't.
- **Show me** plays the hall's route, which walks to each desk and is never shut in. It has a Pause button too, and only P or Carry on resumes it. It's never kept, and nothing that's pressed during it, even Undo, changes her own attempt or stars. Starting again just plays it from its start.
- **Start again** can't be undone. So if this tab or another has half played the hall, the button pauses and asks first. Space or Enter straight away, or Escape, keeps the attempt, paused. Shift R never asks.

### Saving

The browser keeps the stars, and one attempt for each hall, from its first move until it's won or started again. The register calls such a hall "half played".

- Proved: the record of one moment gives back exactly that moment, or is refused. Whatever was saved, an attempt that's read back belongs to its hall, isn't won, and seats nobody who isn't in her arms after one of its saved moves. Like any game, its pull is the sum, and no piece is lost or doubled.

The rest is only tested.

- However a hall is opened, its kept attempt comes back paused, with its clock, bumps and moves to undo. A reload in mid-play may lose up to a second, but never a move, a rescue or a bump.
- A new visit opens the hall that was last open if that has a kept attempt, and otherwise the first that's unfinished.
- A real attempt is never dropped. Even an older save, in which a pupil who was let go beside their desk floated up, comes back as it was played.
- An attempt is dropped if it can't be read, if something is in a wall or too fast, or if a moment can't follow the one before. Its hall then starts afresh, and the stars are untouched.
- If the browser won't save, attempts last until the page is closed or reloaded. That hall's older save is removed, since it may lack a move or a bump.
- If two tabs play one hall, each goes on with its own attempt, and the later save wins, even from a tab that sat idle. A paused tab saves nothing until she plays or undoes.

### Screens and sound

All of this is only tested.

- On a touch screen of at least 375 × 553 or 844 × 340, the hall, the advice, the sum and the six buttons all show without scrolling. The weights and the gates' signs are at least 9 pixels high, and no banner covers the clock or the bumps.
- On a short, wide screen, the advice and the sum are beside the hall, and Start again, Show me and Help are under the buttons.
- If the browser suspends the sound, the next key press or tap wakes it, unless it's muted. If the browser refuses, play goes on silently, and only the latest tune is heard when it does wake.

## Known limits

- Stet's pages are experimental, and this one has only been tried in Chromium, and never on a real phone. Nothing checks how the sounds sound.
- Being shut in is the only dead end that the game notices. That rule doesn't ask whether she can reach or lift the pieces, whether a way out leads anywhere useful, or whether she has a load for a pupil who's in there with her. Nor does it allow for coasting out.
- A save isn't played through again, and the saved stars are taken on trust. So someone who edits one could move a piece, lower the clock or the bumps, or seat a pupil who never landed.
- A browser has room for tens of thousands of moves in all.
- Below ten frames a second, the game slows down.
- The letter keys do nothing on a keyboard layout without Latin letters.

## Working on it

    stet run --watch       # serves the page, and reloads it after each change
    stet prove             # proves the claims
    stet test --scripts    # runs the tests, some of them in Chromium

| In site | What's there |
|-|-|
| src/rules/ | The game, in whole numbers, with no vars or views. Start with arms.stet, hall.stet and game.stet. halls.stet has the plans and routes, attempt.stet has Undo, and proofs/ has the lemmas |
| src/rules/transcript.stet | How an attempt is saved. snapshot.stet has one moment of it, and possible.stet checks what's read back |
| src/session.stet, shelf.stet | The game that's on the screen, and each hall's kept attempt |
| src/controls.stet, steering.stet, frame_clock.stet | The keys, those that are held down, and the ticks |
| src/feedback.stet, coach.stet, sound.stet | What the page says and plays in answer |
| src/art/, src/panels/ | The drawings, and the slate, the register, the buttons and the dialogs |
| styles/ | The styles. screens.css says which layout each screen gets |

Each .tests file is named for its subject. playing.tests has the steps that the page's tests share, and rules/pressing.tests has the random presses. Tests play all nine halls with those, against a list of each hall's contents and a referee that keeps its own register, and a slow model checks being shut in. The scripts in test/ drive the built page: layout.mjs measures it at about a hundred sizes, leaving.mjs leaves it in six ways, long.mjs times long attempts, and sound.mjs suspends the sound.

The page uses Stet's look, icons, dialog and shortcuts. The keys for running are handled by hand, since they're held and a shortcut is only pressed. The register isn't an extra/data_table, since it's nine buttons in a fixed order, with nothing to sort or filter. Remarks aren't toasts, since they come every few seconds and each should replace the last, in the line that the player is already reading.

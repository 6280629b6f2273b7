# One Pup Among Thousands

This is a beach of 2,400 fur seal pups, drawn in the browser by WebGPU. Their mothers come in from the sea full of milk, and each has to find her own pup by memory, call and smell. You can watch one search, shuffle the pups with surf or a bull, or do the listening for her.

## A first visit

    stet run

Open http://127.0.0.1:8080 in a browser that has WebGPU. Every visit opens on the same colony, one minute in. Drag to look around, and scroll or pinch to zoom.

**To follow a mother, choose Follow.** Her card opens, and the view goes with her. A gold ring shows you where her pup really is. She calls, and sniffs the pups that answer, and each stranger gets a cross. When she finds her own, a warm patch opens in the sand, and the card shows the milk passing between them.

**To guide one, choose Guide.** The next mother lands, calls and waits for you, and nothing marks her pup. Tap the ring that matches the one on her card, and she goes and sniffs that pup. If none matches, tap the sand, and she calls from there.

The colony also runs without a browser. This reads the card of the next mother due, 45 seconds into a visit:

    stet eval site/src/story.stet <<'EOF'
    fn after(tenths: Int) -> World { World.under_way(tenths: 600 + tenths) }
    id = after(0).mothers.at_sea[0]
    "{name(id)}: {Story.of(after(450), id).doing}"
    EOF

It answers `"Iollina: Not here. She loops away to try again."`

## What is proved, and what is only tested

    stet prove
    stet test     # about half an hour, most of it in Chromium

Each subject below lists its proved rules under one of two labels. **Nothing outside those lists is proved, so only the tests check it.**

- **Proved of the whole colony** means that it holds whatever waves and bulls are sent, and however a mother is guided. The compiler checks that the page has no other way to move milk, to sniff or to wipe a mother's memory than the functions that are proved.
- **Proved of one function** means that what the rest of the code gives that function, and does with its answer, is only tested.

The proofs mostly say what can't happen, so they don't show that a search ends in a reunion. They say nothing of how seals move, or how long a rest lasts. Nor do they rule out a panic: indexes and sums that aren't proved safe are checked as the page runs, though no proved rule is left to such a check.

Among the tests, an observer with its own notes checks the rules of smell and milk again at every step, to the milliliter. It watches the opening minute, half an hour of the opening beach, two minutes of surf and bulls, eight waves on one spot, surf along the water's edge, families that are followed until their pups are full, and ten minutes of guiding by random taps among surf and bulls. Other tests read back the page's words, its figures and its picture: the land, seals, calls, tracks, warm patches, surf, terns and markers. Their GPU is drawn in software, so the frame rate on a real one hasn't been measured.

## The colony

### Searching

A mother sets off for the **meeting place**, where she last met her pup, on landing, after a rest and after a **parting**, which is a meal that's cut short. She calls from within about a meter of it, or 3.5 if the way is blocked. Her call is a ring whose color is her pitch, and whose dots and dashes are her rhythm. The pups within earshot answer if it sounds close enough, unless they're lying with their mothers. Her **answers** are those that she has yet to check. She sniffs them one by one, and loops farther and farther out. After a failed search she calls louder, and her own pup heads for the meeting place if it's within ten meters.

Proved of the whole colony:

- She lands with nobody ruled out. She forgets them all at the end of a rest, and forgets none at any other time, even after a parting.
- From landing to leaving, she never goes up to or sniffs a pup that she has ruled out, or counts it among her answers, unless she has rested since.
- She sets off for the meeting place with no answers left over, and with her search's clock at zero.
- Every mother is in just one place, at sea or ashore.

Proved of one function each:

- No two families have the same voice. A call sounds close enough to a pup if it's within three beats of its own, or four if the pup is hungry, and a step in pitch counts as two beats. So a mother's call always sounds close enough to her own pup.
- Ruling out a stranger leaves her other answers as they were.
- She doesn't rest until she has no answers left and has searched for 75 seconds. Those count from her first call after she sets off for the meeting place.
- A reunion makes the place where her pup is lying their meeting place. Nothing else in a search moves it.

### Smell and milk

A mother lands with a full load. A sniff takes 0.8 seconds, while the pup holds still and nobody jostles either of them, even in a thick crowd or with other mothers waiting. A pup that's lying with its own mother goes on with its meal. Only a wave or a bull on the move can break off a sniff, by leaving the pup out of range. Then nothing is ruled out, and she may try it again.

Each reunion opens a warm patch, which is always darker than the dimmest ring. A meal is cut short just when the pair are pushed apart. The brief doesn't say what becomes of a pup that goes unfed. Here none drowns or starves, and it only grows thinner.

Proved of the whole colony:

- A mother nurses only her own pup. Each time that she sets off for the meeting place, she has to sniff it anew before she can nurse it or go back to sea.
- The sniff and each mouthful have to be within 70 cm. A sniff that ends in that range always settles it: she knows her own pup, or rules out just that stranger.
- The milk that she loses is exactly what her pup gains, and no other family's milk changes. She gains none once she has landed.
- Every drop that was ever made is in a mother, in a pup, or digested, and no pup digests while its mother is lying with it.

Proved of one function each:

- A nursing pup gets a whole mouthful, unless she runs out or it fills up. A meal is over just when she's empty or it has 1,500 ml, and a pup is hungry below 300 ml.
- When a pair stop lying together, she goes back to sea if the meal is over, and otherwise to the meeting place.

The 70 cm is measured from her nose as a sniff ends, and from the middle of her body at each mouthful. Finding those places, and rounding them to centimeters, are only tested.

### Getting about

No seal jumps. None goes faster than 10 meters a second if you send nothing, or 15 among surf and bulls. The seals never go past the beach's ends, so a guided mother or a bull who's sent there stops at the end. Pups stay on the sand, and one that's carried far away works its way back. A mother fades in and out where she comes from the open sea.

## The tools

A tap on the beach uses the chosen tool. The keys S, B, M and G use Surf, Bull, Follow and Guide in the middle of the view, and have no cursor. The arrow keys can't take that middle nearer than about four meters to either end of the beach, so the seals beyond that take a tap. Press `?` for About, which lists all the keys, and opens at its top each time.

### Surf and Bull

**Surf** sends a wave, which carries pups off and wipes out tracks. Where waves overlap, the strongest over a seal carries it. **Bull** has the nearest bull barge over while the pups bolt. A bull who can't get to his place lies down short of it, so those who get in each other's way all lie down in the end. A mother whom a sleeping bull has held up for ten seconds squeezes past him, so none can bar her way to the meeting place or the sea.

A beach that's left alone has waves too, and nearly always a bull who strolls within five minutes. After the observer's two minutes of surf and bulls, every mother who was caught in them has fed her pup and gone within eight more.

When you're refused a wave, it never comes, and the hint says that the sea is spent, in a status for screen readers. The usual hint is back two seconds after the last refusal, even while paused, or as soon as you send a wave or choose a tool. The sea's own waves count toward the same limit, but they neither bring up that hint nor take it down.

Proved of one function:

- A wave is sent if fewer than eight are running, and otherwise it's refused. The sender is told which.

### Follow

A tap on a mother's head or trunk, which leaves out her flippers, picks her family. Where two mothers overlap, it picks the one on top. Any other tap picks the seal whose middle is nearest, within 90 cm, or else closes the card. If the mother is at sea, she comes home.

The card counts the pups that she has ruled out, and keeps that count through a parting. Their crosses and the meeting place are marked on the sand, except while she lies with her pup.

**Another**, or F, moves on to a mother who's on her way to her meeting place, and nearer ones come first. F does that with no card too. A family that you tap has had its turn, and closing the card forgets all the turns.

Proved of one function:

- Of the mothers who are on their way, Another picks the first who hasn't had a turn. Once they all have, it starts over, but not with the one being followed. If there's no other, it stays with her.

### Guide

**Who is guided.** Guide takes the next mother due from the sea, and she lands in her turn. It passes over any mother whose pup has had its gold ring while she's been at sea on this trip. That counts even if the ring was outside the window, since an arrow pointed to it. Such a mother lands in her turn and searches by herself, and can be guided after her next trip.

**What you see.** As she calls, the card counts the pups that she has to check. Each wears its ring until she rules it out or calls again. **Her own pup's ring has exactly the color, dots and dashes that are on her card**, the same way up, but it may not be in earshot at all. The rings draw in as you zoom, so that a huddle can be read. Circles in her call's color show where she has called since her last rest or parting, and on sand each has a contrast of at least 3 to 1 with its dark edge. The rings and circles are hidden while she lies with her pup. Where an unheard pup lies makes no difference to the card, the marks, the hint, the view or the way that she moves.

**What a tap does.** A tap means the nearest ring or cross within 60 cm.

- On a ring, she goes and sniffs that pup. If it's a stranger, she waits again.
- On a cross, the hint says that she has ruled that one out.
- Anywhere else, she walks to the nearest dry sand and calls from there.

A tap replaces any walk, and during a call, a sniff or a pause the last one waits its turn. It does nothing while she's at sea. She gives up a walk after nine seconds, and calls from there. If she was going to a pup, she waits instead, and it keeps its ring.

**The clock and the result.** The card counts down her 75 seconds, rounded up. At zero she finishes any call or sniff, and unless that finds her pup she drops her answers, rests and starts over. Her first reunion earns a result, which is the time and the strangers since her very first call, beside the best time since the page opened. A stranger counts again if she rules it out again after a rest, and a sniff that's broken off doesn't count. After a parting you have to find her pup again.

**How it ends.** She stays guided while you use Surf or Bull, until she sets off for the sea. Follow, M or closing the card hands her back, and takes any result off the card. She then searches on by herself, and earns none. Another, or F, hands her back and guides the next mother, even from a card whose mother has left. It passes over the one whom it hands back, if she's still at sea.

Proved of the whole colony:

- A guided mother goes up to a pup only if it was tapped, and sniffs it once at most for each tap. If she's guided ashore, she stays so until she's handed back or sets off for the sea.
- If the colony is told that a mother at sea is being followed, and isn't guided, she can't be chosen for guiding until she has landed.

Proved of one function each:

- A tap can send her only to one of her answers, within 60 cm of the tap. A tap that's refused for being on a cross changes nothing. Nor does one while she's making for the meeting place, resting or with her pup.
- While she's guided, there's no gold ring on her pup. The only marks are on her, the meeting place, the places where she has called and the pups that she has ruled out.
- Handing her back changes nothing else about her or any other mother ashore.
- Only a reunion earns a result, and it stands until she's handed back. The best time never gets worse, and is never worse than the result beside it.

It's only tested that the page tells the colony of every gold ring, that the mother on the card is the one who lands guided, and that she does act on a tap.

## The window

### The view

Once the view has settled, a guided mother and her whole earshot are in the window and clear of every panel. It stays where it is until she lands. A followed mother and her pup are framed in the same way if they fit, and once she's leaving, the view follows just her pup. That holds anywhere on the beach, in any window from 320 by 480 and 480 by 260 up. It's tried on the camera alone with random places and windows, and on the page at each corner of the beach, in windows up to 2400 by 260 and 320 by 1800.

To fit a pair, the view zooms out as far as 15 cm to a pixel, where a mother is ten pixels long. If they don't fit then, it shows the place between them. That takes about 40 meters up and down the beach at 320 by 568, and 13 in the smallest window.

The view looks past the beach's edges where it has to, and the grass, sand and sea carry on there. A drag or a zoom from there makes no jump, and a drag goes no farther out than the view was framed or zoomed. Closing the card leaves the view where it is, and then a drag only takes it back toward the beach.

### The arrows

An arrow at the window's edge points to the mother on the card, or to her pup, when that seal is out of the window. Hers has her call's color, and the pup's is gold. It gives the distance from the middle of the view, to the nearest meter, and a screen reader gets "Her pup, 14 m away" or "Iollina, 14 m away". A seal that's in the window but behind a panel has no arrow.

An arrow sits where the line from the window's middle to the seal meets the edge. If a panel or the other arrow is there, it goes to the nearest room along the edge, which may be round a corner, and points to its seal from there. The mother's gives way to the pup's. Both find room at 320 by 568, 568 by 260 and 480 by 260. In a window so small that the panels leave none, an arrow lies over a panel or under the tools.

**Tap either arrow, or press C,** and the view follows again as it did when the card opened, even while paused. So with Guide it frames her earshot, and if she's leaving it goes to her pup. That tap doesn't use the chosen tool. With no card there are no arrows, and C does nothing.

Proved of one function each:

- Her pup has an arrow just when its middle is outside the view, unless she's guided and isn't lying with it. She has one just when she's in from the sea, outside the view and not lying with it. There are no others, and each gives the distance and direction of its own seal.
- While a guided mother isn't lying with her pup, her arrow doesn't depend on where any pup is.
- When room is found for an arrow, it's four pixels clear of all that it was told to avoid.
- Coming back sends nothing to the colony, and neither pauses nor plays it.

It's only tested that the view is what the window shows, that the panels are measured rightly, and that an arrow's tap and C do nothing but come back.

### The panels

A window is short if it's wider than it's high, and no more than 512 pixels high. There a smaller card sits at the right and covers a third at most, the title gives way to it, and the hint and the tools move to its left. The view frames the family in the corner that's left. In any other window it keeps them below the card and above the hint. The tools lose their icons in a window up to 448 pixels wide, or up to 688 beside a short window's card.

From 320 by 480 and 480 by 260 up, with a mouse or a touch screen, the four tools fit, no two panels overlap, and all of the card can be read, with or without a result. They need only fit at the browser's usual font size of 16 pixels.

## The code

It's all in site/src.

| Where | What's there |
|-|-|
| rules/ | The rules of milk, smell, voices and turns, in whole numbers |
| colony/ | The seals, which move on the CPU. Start from world.stet. seeking_alone.stet and seeking_guided.stet are the two ways of searching |
| paint/ | The shaders, which use no images. Start from scene.stet |
| app.stet, panels.stet, toolbar.stet, commands.stet | The page's views and its keys |
| visit.stet, controls.stet, device.stet | The loop, what the viewer asks of it, and the GPU |
| card.stet, game.stet, following.stet, story.stet | Who's on the card, whether she's guided, how she's picked, and the card's words |
| framing.stet, camera.stet, area.stet, clearing.stet | Steering the camera, and its sums |
| layout.stet, arrows.stet, edge.stet | Measuring the panels, and placing the arrows |

A file's tests are beside it, so camera.tests tests camera.stet, and `stet test site/src/camera.tests` runs just those. The picture's are in paint/scene.tests. Four test files are named for a subject instead: guide.tests, about.tests and arrow_buttons.tests try those on the page, and colony/observer.tests has the observer.

The tests' shared helpers are in helpers/. viewer.tests opens the page, beside a twin of its colony and camera. stage.tests is a calm beach with one mother, which it sets up through three functions in colony/world.tests. reading.tests reads the card, boxes.tests measures the panels, and colors.tests judges colors.

The page uses Stet's look, icons, dialog, tooltips, shortcuts and extra/gestures. It leaves out extra/zoomable, which scales a piece of markup, since this canvas has to be redrawn sharply by a camera that also moves by itself. It leaves out widgets/toasts too, since a refused tap is told in the hint, and widgets/floating, which keeps a box beside one anchor but not clear of other panels, as an arrow has to be.

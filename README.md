# One Pup Among Thousands

A beach of 2,400 fur seal pups, drawn in the browser by WebGPU. Their mothers come in from the sea full of milk. Each goes to where she last met her pup and calls, in a ring whose color is her pitch and whose dots and dashes are her rhythm. Pups with similar voices answer, and she sniffs them one by one, looping farther and farther out. When she finds her own, a warm patch opens in the sand.

- **Surf:** tap to send a wave, which carries pups off and wipes out tracks. If eight are running, the hint says that the sea is spent.
- **Bull:** tap, and the nearest bull barges over while the pups bolt.
- **Follow:** tap any mother or pup. A tap on a mother's head or trunk picks her, and any other picks the nearest middle within 90 cm, or else closes the card. You'll see where her pup really is, which ones she has ruled out, and the milk passing between them. If she's at sea, she comes home. **Another**, or F, moves on to a mother who's on her way to her meeting place.
- **Guide:** find a pup yourself, by ear. See below.

Drag to look around, and scroll or pinch to zoom. S, B, M and G do what the four taps do, in the middle of the view. If you lose the family on the card, tap an arrow at the window's edge, or press C. Press `?` for all the keys.

    stet run      # serves it at http://127.0.0.1:8080
    stet prove
    stet test

## The view

Once the view has settled, a guided mother and her whole earshot are in the window and clear of every panel. So are a followed mother and her pup, unless they're too far apart to fit. That holds anywhere on the beach, in any window from 320 by 480 and 480 by 260 up. The view looks past the beach's edges where it has to, and the land and sea carry on there.

The panels need only fit at the browser's usual font size of 16 pixels.

## Arrows

When the middle of the mother on the card, or of her pup, is outside the window, an arrow at the window's edge points to it. Hers has her call's color, and the pup's is gold. It gives the distance from the middle of the view, to the nearest meter, and a screen reader gets "Her pup, 14 m away" or "Iollina, 14 m away". A mother who's far out at sea has none, and while the two lie together only the pup has one. **A guided mother's pup has none unless she's lying with it,** since that would give it away.

An arrow sits where the line from the window's middle to the seal meets the edge, and moves aside to stay clear of the panels and the other arrow.

**Tap either arrow, or press C,** and the view follows again as it did when the card opened, even while paused. That tap doesn't use the chosen tool, and neither it nor C changes anything in the colony. With no card there are no arrows, and C does nothing.

## How to play Guide

Choose Guide, and you get the card of the next mother due from the sea. She lands, goes to the meeting place, calls, and waits for you. As she calls, the card counts the pups that she has to check. Nothing marks her pup. Each pup that answers wears its ring until she rules it out or calls again, and **her own pup's ring has exactly the color, dots and dashes that are on her card**, the same way up. It may not be in earshot at all. Circles in her call's color, with dark edges, show where she has called since her last rest or parting.

- **Tap a ring,** and she goes and sniffs that pup. A stranger gets a cross, and she waits again.
- **Tap a cross,** and the hint says that she has ruled that one out.
- **Tap anywhere else,** and she walks to the nearest dry sand and calls from there.

A tap means the nearest ring or cross within 60 cm. It replaces any walk, and during a call, a sniff or a pause the last one waits its turn. Taps do nothing while she's at sea, making for the meeting place, resting or with her pup. She gives up a walk after nine seconds, and calls from there, or waits if she was going to a pup.

The card counts down her 75 seconds. At zero she finishes any call or sniff, and unless that finds her pup she drops her answers, rests and starts over. At her first reunion the card gives the time and the strangers since her very first call, and the best time since the page opened. If the meal is cut short you have to find her pup again, but the result stands. Guiding ends when she sets off for the sea.

She stays guided while you use Surf or Bull. **Another**, or F, hands her back and guides the next mother. Follow, M or closing the card hands her back too. She then searches on by herself, and earns no result.

Guide, G, Another and F pass over any mother whose pup has had its gold ring while she's been at sea on this trip. She lands in her turn and searches by herself, and can be guided after her next trip.

## The rules

### Proved

A mother's **answers** are the pups that have answered her call, and that she has yet to check. A **parting** is a meal that's cut short. She sets off for their **meeting place** on landing, after a rest and after a parting.

These hold of the whole colony, whatever waves and bulls are sent, and however a mother is guided. The compiler checks that the page has no other way to move milk, to sniff or to wipe a mother's memory than the functions that are proved.

- A mother nurses only her own pup. Each time that she sets off for their meeting place, she has to sniff it anew before she can nurse it or go back to sea.
- The sniff and each mouthful have to be within 70 cm. A sniff that ends in that range always settles it: she knows her own pup, or rules out just that stranger.
- From landing to leaving, she never goes up to or sniffs a pup that she has ruled out, or counts it among her answers, unless she has rested since.
- She lands with nobody ruled out. She forgets them all at the end of a rest, and forgets none at any other time, even after a parting.
- She sets off for their meeting place with no answers left over, and with her search's clock at zero.
- The milk that she loses is exactly what her pup gains, and no other family's milk changes. Every drop that was ever made is in a mother, in a pup, or digested, and no pup digests while its mother is lying with it.
- Every mother is in just one place, at sea or ashore. None gains milk once she has landed.
- A guided mother goes up to a pup only if it was tapped, and sniffs it once at most for each tap. If she's guided ashore, she stays so until she's handed back or sets off for the sea. That the mother on the card is the one who lands guided is only tested.
- If the colony is told that a mother at sea is being followed, and isn't guided, she can't be chosen for guiding until she has landed. That the page tells it of every gold ring, that Guide takes the next one due, and that she can be guided after her next trip are only tested.

These are proved of one function each. What the rest of the code gives that function, and does with its answer, is only tested.

- Ruling out a stranger leaves her other answers as they were.
- When a pair stop lying together, she goes back to sea if the meal is over, and otherwise to their meeting place.
- She doesn't rest until she has no answers left and has searched for 75 seconds. Those count from her first call after she sets off for their meeting place.
- A reunion makes the place where her pup is lying their meeting place. Nothing else in a search moves it.
- A nursing pup gets a whole mouthful, unless she runs out or it fills up. A meal is over just when she's empty or it has 1,500 ml, and a pup is hungry below 300 ml.
- No two families have the same voice. A call sounds close enough to a pup if it's within three beats of its own, or four if the pup is hungry, and a step in pitch counts as two beats. So a mother's call always sounds close enough to her own pup.
- A wave is sent if fewer than eight are running, and otherwise it's refused. The sender is told which.
- Of the mothers who are on their way, Another picks the first who hasn't had a turn. Once they all have, it starts over, but not with the one being followed. If there's no other, it stays with her. That nearer ones come first is only tested.
- A tap can send a guided mother only to one of her answers, within 60 cm of the tap. A tap that's refused for being on a cross changes nothing. Nor does one while she's making for the meeting place, resting or with her pup. That a tap means the nearest ring or cross is only tested.
- While she's guided, there's no gold ring on her pup. The only marks are on her, the meeting place, the places where she has called and the pups that she has ruled out. That the answers' rings, the card, the hint and the view give nothing away is only tested.
- Handing her back changes nothing else about her or any other mother ashore.
- Only a reunion earns a result, and it stands until she's handed back. The best time never gets worse, and is never worse than the result beside it. Counting the seconds and the strangers is only tested.
- Her pup has an arrow just when its middle is outside the view, unless she's guided and isn't lying with it. She has one just when she's in from the sea, outside the view and not lying with it. There are no others, and each gives the distance and direction of its own seal. That the view is what the window shows is only tested.
- While a guided mother isn't lying with her pup, her arrow doesn't depend on where any pup is.
- When room is found for an arrow, it's four pixels clear of all that it was told to avoid. Measuring the panels, and finding the nearest room on the seal's side, are only tested.
- Coming back sends nothing to the colony, and neither pauses nor plays it. That an arrow's tap and C do nothing else is only tested.

### Where the proofs stop

- They mostly say what can't happen. It's only tested that a search ends in a reunion, that a guided mother acts on a tap and rests when her time is up, that her reunion earns a result, and that the view comes back.
- They say nothing of how seals move, or how long a rest lasts.
- The 70 cm is measured from her nose as a sniff ends, and from the middle of her body at each mouthful. Finding those places, and rounding them to centimeters, are only tested.
- That a mother lands with a full load, and that a meal is cut short just when the pair are pushed apart, are only tested.
- They don't rule out a panic. Indexes and sums that aren't proved safe are checked as the page runs, but none of the rules above is left to such a check.

### Only tested

An observer with its own notes watches every step of the opening minute, half an hour of the opening beach, two minutes of surf and bulls, eight waves on one spot, surf along the water's edge, families that are followed until their pups are full, and ten minutes of guiding by random taps among surf and bulls. It checks the rules of smell and milk again, to the milliliter, and sees that:

- Each search, each return from a parting, and each later visit from the sea starts with a call at the last meeting place. She gets within about a meter of it, or 3.5 if the way is blocked.
- She leaves only when she's empty or her pup is full. Within eight minutes of the surf and bulls, every mother who was caught in them has fed her pup and gone.
- One sniff settles it: after 0.8 seconds a stranger is ruled out, or her own pup is hers again. Only a wave or a bull on the move can break off a sniff, by leaving the pup more than 70 cm from her nose. Then nothing is ruled out, and she may try it again.
- No seal jumps. None goes faster than 10 meters a second if the viewer sends nothing, or 15 among surf and bulls.
- Each reunion opens a warm patch, and no more than eight waves are ever running.

Other tests show that:

- A pup holds still for a sniff and nobody jostles either of them, even in a thick crowd or with other mothers waiting. One that's lying with its mother goes on with its meal.
- The pups that answer are those within earshot whose voices are like hers, unless they're lying with their mothers. Hungry ones are less particular.
- A pair who are parted during a meal have to meet again. The card keeps its count of the pups that she has ruled out, and their crosses are on the sand as she searches. Like the meeting place, they aren't marked while she lies with her pup.
- Another is given just the mothers who are on their way, with the nearer ones first, and the card stays if there's nobody else. A family that you tap has had its turn too, and closing the card forgets all the turns.
- Where waves overlap, a seal is carried as just one of them would carry it.
- Bulls who get in each other's way all lie down in the end, and no sleeping bulls can bar a mother's way to her meeting place or the sea.
- Pups stay on the sand, and one that's carried far away works its way back.
- A beach that's left alone has waves, and nearly always a bull who strolls within five minutes.
- When a tap or S is refused a wave, the hint says so, in a status for screen readers. The usual hint is back two seconds after the last refusal, even while paused, or as soon as you send a wave or choose a tool. The refused wave never comes. A wave that the sea itself couldn't send shows nothing.
- In a short window, with a mouse or a touch screen, the card covers a third at most, all of it can be read, and no two panels overlap. That's tried from 480 by 260 up.
- A guided mother's earshot and a followed pair are framed as "The view" says. That's tried on the camera alone with random places and windows, and on the page at each corner of the beach, in windows up to 2400 by 260 and 320 by 1800. A drag or a zoom from there makes no jump, and the grass has no gap.
- With Follow, a tap picks the seal that it should, all around each mother, and among surf too.
- About opens at its top each time, in windows that are too small for all of it.
- A guided mother lands in her turn, and does with each tap, with her clock and after a parting what "How to play Guide" says. The tools and keys start and end her guiding as it says, too.
- Two beaches that differ only in where her unheard pup lies have the same card, marks and answers to taps, and she moves the same way on both. The view goes by her alone.
- At each of a guided mother's calls, her card counts the rings that are drawn.
- Her own pup's ring has the very color, dots and dashes of her card, the same way up. A warm patch is always darker than the dimmest ring.
- The four tools and her card fit from 320 by 480 and 480 by 260 up, with or without a result.
- The arrows read, point, sit and are colored as "Arrows" says, and a tap or C brings the view back, while paused too. At 320 by 568, 568 by 260 and 480 by 260, two that are beyond the card or the tools overlap neither a panel nor each other.
- In each of the ten colors, an earshot circle has a contrast of at least 3 to 1 with its dark edge, on sand.
- The picture shows the land, the seals, calls, tracks, warm patches, surf, terns and markers where the colony has them, and the page's figures match it.

The tests' GPU is drawn in software, so the frame rate on a real one hasn't been measured.

## Choices

The brief doesn't say what becomes of a pup that goes unfed. Here none drowns or starves, and it only grows thinner. After a failed search a mother calls louder, and her own pup heads for their meeting place if it's within ten meters. At most eight waves run at once, and the strongest over a seal carries it. Only a wave of your own takes down the hint that the sea is spent before its time. A bull who can't get to his place lies down short of it, and a mother whom a sleeping bull has held up for ten seconds squeezes past him. Every visit opens on the same colony, one minute in.

With Guide, the view stays where it is until she lands. Her rings and circles are hidden while she lies with her pup, as her crosses are. A pup keeps its ring if she gives up walking to it, and the rings draw in as you zoom, so that a huddle can be read. The clock is rounded up. A stranger counts again if she rules it out again after a rest, and a sniff that's broken off doesn't count. Another passes over a guided mother who's still at sea, and still guides the next one from a card whose mother has left. With no such card, F follows a mother as it always has. Handing her back takes her result off the card, though the best time is kept.

An arrow that has to move aside goes to the nearest room along the window's edge, which may be round a corner, and points to its seal from there. The mother's gives way to the pup's. In a window so small that the panels leave no room at the edge, an arrow lies over a panel or under the tools. A seal that's in the window but behind a panel has no arrow. Once a mother is leaving, the view follows just her pup, so a tap on her arrow goes to the pup too. With Guide, coming back frames her earshot.

The keys have no cursor. They act on the middle of the view, which the arrow keys can't take nearer than about four meters to either end of the beach, so the seals beyond that take a tap.

A mother's flippers aren't part of her trunk. Where two mothers overlap, a tap picks the one on top. A pup counts as shown even if its gold ring was outside the window, since an arrow pointed to it.

A window is short if it's wider than it's high, and no more than 512 pixels high. There a smaller card sits at the right, the title gives way to it, and the hint and the tools move to its left. The view frames the family in the corner that's left. In any other window it keeps them below the card and above the hint. The tools lose their icons in a window up to 448 pixels wide, or up to 688 beside a short window's card.

To fit a pair, the view zooms out as far as 15 cm to a pixel, where a mother is ten pixels long. If they don't fit then, they're too far apart, and it shows the place between them. That takes about 40 meters up and down the beach at 320 by 568, and 13 in the smallest window. A drag goes no farther past an edge than the view was framed or zoomed. Closing the card leaves the view where it is, and then a drag only takes it back toward the beach. The seals never go past the beach's ends, so a guided mother or a bull who's sent there stops at the end. A mother fades in and out where she comes from the open sea.

## The code

It's all in site/src. rules/ has the rules of milk, smell, voices and turns, in whole numbers. colony/ moves the seals on the CPU, starting from world.stet. paint/ has the shaders, starting from scene.stet, and uses no images. The files at the top are the page, and visit.stet runs its loop.

The page uses Stet's look, icons, dialog, tooltips, shortcuts and extra/gestures. It leaves out extra/zoomable, which scales a piece of markup, since this canvas has to be redrawn sharply by a camera that also moves by itself. It leaves out widgets/toasts too, since a refused tap is told in the hint, and widgets/floating, which keeps a box beside one anchor but not clear of other panels, as an arrow has to be.

# One Pup Among Thousands

A beach of 2,400 fur seal pups, drawn in the browser by WebGPU. Their mothers come in from the sea full of milk. Each goes to where she last met her pup and calls, in a ring whose color is her pitch and whose dots and dashes are her rhythm. Pups with similar voices answer, and she sniffs them one by one, looping farther and farther out. When she finds her own, a warm patch opens in the sand.

- **Surf:** tap to send a wave, which carries pups off and wipes out tracks.
- **Bull:** tap, and the nearest bull barges over while the pups bolt.
- **Follow:** tap any mother or pup. You'll see where her pup really is, which ones she has ruled out, and the milk passing between them. If she's at sea, she comes home. **Another**, or F, moves on to a mother who's on her way to her meeting place.

Drag to look around, and scroll or pinch to zoom. Press `?` for the keys.

    stet run      # serves it at http://127.0.0.1:8080
    stet prove
    stet test

## The rules

These are **proved** of the modules in site/src/rules, which keep their state in whole numbers. No other code can move milk, or make a mother recognize a pup.

- A mother nurses only her own pup, and only after she has sniffed it in her present search. Both the sniff and the meal have to be within 70 cm. A sniff of her own pup at that range always succeeds.
- Within one search, a pup that she has rejected is never checked again, and its answers never put it back on her list to visit.
- The milk that she loses is exactly what her pup gains, and no other family's milk changes. It's a whole mouthful, unless she runs out or the pup fills up. Every drop that was ever made is in a mother, in a pup, or digested.
- No two families have the same voice, and a mother's call always sounds close enough to her own pup.
- Given the mothers who are on their way, nearest first, Another picks the first who hasn't had a turn. Once they all have, it starts over, but not with the one being followed. If there's no other, it stays with her.

The proofs take the seals' positions as they're given, and don't say when one search ends and the next begins. Those things, and these, are **only tested:**

- An observer with its own notes sees the first three rules hold at every step, through half an hour of the opening beach and through two minutes of surf and bulls. Within eight minutes of that havoc, every mother who was caught in it has fed her pup and gone.
- One sniff settles it: after 0.8 seconds a stranger is ruled out, or her own pup is hers again. So she sniffs no pup twice in a search. The pup holds still for it and nobody jostles either of them, even in a thick crowd or with other mothers waiting. Neither seal jumps, and a pup that's lying with its mother goes on with its meal.
- Only a wave or a bull on the move can break off a sniff, by leaving the pup more than 70 cm from her nose. Then nothing is ruled out, and she may try it again.
- She starts at the last meeting place. The pups that answer are those within earshot whose voices are like hers, and hungry ones are less particular.
- She forgets her rejections only when a new search begins. That's after a rest, which she takes once she has searched for 75 seconds and has no answers left to check, or when she's parted from her pup during a meal.
- Another is given just the mothers who are on their way, with the nearer ones first. A family that you tap has had its turn too, and closing the card forgets all the turns.
- Pups stay on the sand, and one that's carried far away works its way back.
- The picture shows the land, the seals, calls, tracks, warm patches, surf, terns and markers where the colony has them, and the page's figures match it.

The tests' GPU is drawn in software, so the frame rate on a real one hasn't been measured.

## Choices

The brief doesn't say what becomes of a pup that goes unfed. Here none drowns or starves, and it only grows thinner. After a failed search a mother calls louder, and her own pup heads for their meeting place if it's within ten meters. At most eight waves run at once. Every visit opens on the same colony, one minute in.

## The code

It's all in site/src. rules/ is described above. colony/ moves the seals on the CPU, starting from world.stet. paint/ has the shaders, starting from scene.stet, and uses no images. The files at the top are the page, and visit.stet runs its loop.

The page uses Stet's look, icons, dialog, tooltips, shortcuts and extra/gestures. It leaves out extra/zoomable, which scales a piece of markup, since this canvas has to be redrawn sharply by a camera that also moves by itself.

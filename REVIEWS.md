# Reviews

## 2027-01-08, at c6af181

No fault was found in the rules of smell and milk. There are two small bugs, and in both a phone's card hides more than README.md allows. Times count from the page's opening, with no surf or bull sent.

### What was tried

- **The colony,** in eight runs of 25 minutes. Seven began with ten minutes of surf and bulls, sent at random or at pairs who lay together. No mother got stuck, no meal stalled for more than 11 seconds, and no mother or pup went faster than 10.4 meters a second. The slowest mother left nine minutes after the sending stopped.
- **The page,** in Chromium with a software GPU, from 200 by 150 to 3000 by 300: an arrow by click, touch and Enter, a drag that ends on one, C twice, the keys once an arrow has gone and while About is open, changing tools while paused, losing the GPU during Guide, and random steps.
- **The view near the beach's edges,** on upright and sideways phones. No real phone, GPU or screen reader was tried.

### Bugs

**1. On a sideways phone, the card hides the ring that the player has to find.**

- Input: at 568 by 260 with a touch screen, choose Guide at 182.4 seconds, when Tithea is next due. Let her call, and wait eight seconds for the view to settle.
- Right: her pup answers from 7 m short of the beach's right end, so its ring should be in sight. README.md says that at this size "her whole earshot is framed clear of the panels", and lets the card hide only "the last five meters or so".
- Seen: the card asks "Which one sounds like her?", and the rings that can be read are all strangers'. Her pup is behind the card, with only a sliver of its ring showing.

**2. On an upright phone, the card hides a followed pair altogether.**

- Input: at 320 by 568 with a touch screen, pause at 36.6 seconds. Drag to the top of the beach, and tap Liny with Follow. She's nursing on the sand, 33 m from the left end and 5.1 m from the top. Drag away, and tap the gold arrow.
- Right: the view comes back and shows them. README.md says that with Follow you'll see "the milk passing between them", and lets an upright phone's card hide only "the top three or four meters of the beach, where the grass ends".
- Seen: both when the card opens and after the arrow's tap, the view settles with the card over the top 6.8 m. It says "It's hers! Her pup drinks.", but neither seal can be seen, and there's no arrow.

### For the owner to decide

1. **Should Guide offer a mother whom a sideways phone can't show?** At 568 by 260, choose Guide at 38.8 seconds. Livuna waits in the last five meters, behind the card, and her pup answers from above the window. No ring can be read and there's no arrow, while her clock runs. README.md allows this. Going by the camera's sums, at that size a ring is hidden after the first call of 28 of the first 286 mothers, and it's her own pup's for 9 of them. That includes bug 1.
2. **Should a seal behind a panel have an arrow?** README.md says no, but the view itself puts seals there, even in the middle of the beach. At 390 by 664, follow Mandel by tapping her pup as the page opens. It's behind a panel for about four seconds while she comes in.
3. **Should a mother whose pup has been shown earn a result?** Pause as the page opens, and choose Guide, Follow and Guide. Follow hands Iollina back, rings her pup in gold and centers the view on it. She's still the next due, so she's guided again, and her reunion sets the best time. README.md says that a mother who's handed back earns no result, but also that Guide takes the next one due.
4. **Should About open at its top?** At 320 by 568 it opens scrolled to its button, so its title and the rules of Guide are out of sight above.

## 2027-01-08, a second review, at 9211dcc

This looked where the first didn't. Again no fault was found in the rules of smell and milk. There are two new bugs on the page, and the first review's bugs and questions are still open. Times count from the page's opening, with no surf or bull sent.

### What was tried

- **Six hours of a beach left alone.** No mother stayed ashore for more than six minutes, and neither the mothers ashore nor their tracks piled up.
- **250 games of Guide,** by taps on rings and on the sand. Of 1,673 taps on rings, all but one led to a sniff.
- **Guide's view on a desktop, a laptop and an upright phone,** by the camera's sums for the first 346 mothers, and then on the page for two of them.
- **A Follow tap on each of the 2,400 pups** as the page opens, by the code that picks a family, and then on the page for one.
- **The card's milk** through a guided meal that a bull cut short. The two figures added up to 1,232 ml until the pair were parted.
- **The built site in Chromium,** with a software GPU: right and middle clicks, drags that end on the tools, two-finger and canceled touches, pinches, Caps Lock, Ctrl and Alt, large text, forced colors, and no WebGPU. No real phone, GPU or screen reader was tried.

### Bugs

**1. On a desktop, Guide zooms all the way in at the beach's right end, and loses the ring that the player has to find.**

- Input: at 1280 by 800 with a mouse, choose Guide at 39.0 seconds, when Livuna is next due. Let her call, and wait eight seconds.
- Right: both answers' rings are in sight. README.md says that at this size "her whole earshot is framed clear of the panels", and lets the card hide the beach's end only on a phone. The first review saw Livuna only on a sideways phone, where that's allowed.
- Seen: the view closes in from the usual 13 m high to 5.5 m, though her earshot is 6.8 m across. The card asks "Which one sounds like her?", and the only ring that can be read is a stranger's. Her own pup's is behind the card. Moving the view by hand shows it.
- Also: at 1366 by 625, choose Guide at 44.7 seconds, for Tivette. Her pup answers from below the window, so there's no sign of it at all, even after C.
- The view goes in like this when her nose is within about 1.2 m of the right end, as it is at the first call of 8 of the first 346 mothers.

**2. With Follow, a tap on a pup that lies near a strange mother opens that mother's card.**

- Input: at 960 by 600, pause as the page opens, choose Follow and close the card. Zoom all the way in on Lithuna's pup, 45.7 m from the left end and 17.7 m from the top, and click the middle of its back. Nothing covers it, and there's bare sand between that spot and Feren, who's passing by.
- Right: Lithuna's card, and a gold ring on that pup. The hint says "Tap any mother or pup to follow that family."
- Seen: Feren's card. A viewer could well take her for that pup's mother.
- As the page opens, a tap on the very middle of 107 of the 2,400 pups picks another family. Some of those are partly under the mother, where that's fair.

### For the owner to decide

1. **Should Guide be playable by keys alone at the beach's ends?** README.md says that the seals there "take a tap", but Guide offers their mothers all the same. After bug 1's input, zoom in and go right as far as the keys allow. Her pup's ring stays 2.9 m right of the middle, so G sends her off to call instead. As the page opens, 182 pups lie beyond G's reach at that size.
2. **Should the panels fit a phone whose text is set larger?** At 360 by 640 with the browser's font at 24 pixels, About is off the screen, and the card's close button, its milk figures and Pause are cut off. At 320 by 568, a font of 20 pixels is enough to lose About. README.md gives the sizes that fit, but says nothing of the font.
3. **Should a guided mother's card call the same pups new twice?** Choose Guide as the page opens, and after Iollina's first call, tap her back so that she calls again. Both times the card says "She calls, and 3 new pups answer.", and they're the same three. A player could take that for fresh ground.

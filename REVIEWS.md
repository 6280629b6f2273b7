# Reviews

## 2027-01-08, at c6af181

No fault was found in the rules of smell and milk. There are two small bugs, and in both a phone's card hides more than README.md allows. Times count from the page's opening, with no surf or bull sent.

### What was tried

- **The colony,** in eight runs of 25 minutes. Seven began with ten minutes of surf and bulls, sent at random or at pairs who lay together. No mother got stuck, no meal stalled for more than 11 seconds, and no mother or pup went faster than 10.4 meters a second. The slowest mother left nine minutes after the sending stopped.
- **The page,** in Chromium with a software GPU, from 200 by 150 to 3000 by 300: an arrow by click, touch and Enter, a drag that ends on one, C twice, the keys once an arrow has gone and while About is open, changing tools while paused, losing the GPU during Guide, and random steps.
- **The view near the beach's edges,** on upright and sideways phones. No real phone, GPU or screen reader was tried.

### Bugs

**1. On a sideways phone, the card hides the ring that the player has to find.**

- Input: at 568 by 260 with a touch screen, choose Guide at 182.4 seconds, when Tithea is next due. Let her call, and wait eight seconds for the view to settle.
- Right: her pup answers from 7 m short of the beach's right end, so its ring should be in sight. README.md says that at this size "her whole earshot is framed clear of the panels", and lets the card hide only "the last five meters or so".
- Seen: the card asks "Which one sounds like her?", and the rings that can be read are all strangers'. Her pup is behind the card, with only a sliver of its ring showing.

**2. On an upright phone, the card hides a followed pair altogether.**

- Input: at 320 by 568 with a touch screen, pause at 36.6 seconds. Drag to the top of the beach, and tap Liny with Follow. She's nursing on the sand, 33 m from the left end and 5.1 m from the top. Drag away, and tap the gold arrow.
- Right: the view comes back and shows them. README.md says that with Follow you'll see "the milk passing between them", and lets an upright phone's card hide only "the top three or four meters of the beach, where the grass ends".
- Seen: both when the card opens and after the arrow's tap, the view settles with the card over the top 6.8 m. It says "It's hers! Her pup drinks.", but neither seal can be seen, and there's no arrow.

### For the owner to decide

1. **Should Guide offer a mother whom a sideways phone can't show?** At 568 by 260, choose Guide at 38.8 seconds. Livuna waits in the last five meters, behind the card, and her pup answers from above the window. No ring can be read and there's no arrow, while her clock runs. README.md allows this. Going by the camera's sums, at that size a ring is hidden after the first call of 28 of the first 286 mothers, and it's her own pup's for 9 of them. That includes bug 1.
2. **Should a seal behind a panel have an arrow?** README.md says no, but the view itself puts seals there, even in the middle of the beach. At 390 by 664, follow Mandel by tapping her pup as the page opens. It's behind a panel for about four seconds while she comes in.
3. **Should a mother whose pup has been shown earn a result?** Pause as the page opens, and choose Guide, Follow and Guide. Follow hands Iollina back, rings her pup in gold and centers the view on it. She's still the next due, so she's guided again, and her reunion sets the best time. README.md says that a mother who's handed back earns no result, but also that Guide takes the next one due.
4. **Should About open at its top?** At 320 by 568 it opens scrolled to its button, so its title and the rules of Guide are out of sight above.

# Reviews

## 2027-01-08, after the "Outburst" button
Three bugs, none of which loses anything. SPEC.md's rules for mass, eruptions and release times held wherever I tried them.

**Tried on the page, in Chromium:** 28 window sizes; 750 random presses, strokes, drags and moves of the timeline; a comet's whole life and its replacement; a waiting outburst across a look at the past and a lost GPU; and a double click and a double tap on "Throw it", whose second half is rightly ignored. **On the world behind the page:** two hours left alone (13 comets, of 8 to 10½ minutes each, always with both tails); six comets painted all over; an outburst in each of 3,000 ticks, and its replay; a press during a fade; and touches along stripes of many ages, orbits and zooms.

### Bugs, worst first
1. **A touch in the middle of an old outburst's stripe can find another day's dust.**
   - Input: in a window of 1920 by 1080, go to day 40, press "Outburst", and unpause. Run past day 180, go back to day 180, and touch the bright stripe at (1024, 89) with "Same moment".
   - Right: "This dust all left 139 days ago", as at (1023, 88), which is just as bright. README.md says that a touch on an outburst's stripe, as it's drawn, finds that stripe and not the fainter dust under it, and the ticket wants one "that can be followed for months".
   - Seen: "141 days ago", so the highlight, the marks and "Watch it leave" are for a day that had no outburst.
   - It comes sooner near the star. In the same window, go to day 134, and throw the comet by dragging it 70 pixels straight down from (1099, 514). Run past day 170, go back to it, press "Outburst", run past day 260, and go back to that. Of 60 touches along the stripe's middle, five said "90 days ago" and not 89: (511, 596), (441, 671), (418, 702), (361, 794) and (317, 894). On the world behind the page it also happened at 1440 by 900, and more often when zoomed in or in a larger window. I didn't see it at 960 by 600.
2. **On a small phone on its side, the brushes' panel hides the comet and the star.**
   - Input: open the page at 568 by 320, which is one of the sizes that the tests call a phone.
   - Right: the comet can be seen, and caught to be thrown. README.md says that it stays in view, and the tickets ask for controls that fit a phone either way up.
   - Seen: both are behind the panel, with the comet under the brushes' buttons. By the camera's figures it stays behind the controls for all of the first minute, and nine of the first ten new comets wait there too. At 640 by 360 it's never hidden. The last closing note mentions this, but README.md doesn't.
3. **On the same phone upright, the controls run off the screen.**
   - Input: open the page at 320 by 568.
   - Right: they fit, as they do at 360 by 640.
   - Seen: the button reads "New com", since its last 18 pixels are past the right edge, and the brushes' panel is cut off by 6. The page can't be scrolled. Both can still be used.

### For the owner to decide
- **Should a touch on an ordinary stripe find that stripe too?** It finds the nearest grain, however faint, as README.md says. I touched the middle lines of the opening comet's stripes at 960 by 600. On day 135, 11 of 489 touches found dust more than two days from the stripe's. On day 300 it was 76 of 238, and up to 15 days.
- **Should the page say when an outburst came to nothing?** Over the opening comet's life, a press would shed no dust, and so make no stripe, at 5% of moments. Outside the frost line it never sheds anything. The button just comes up again, and in the past the later days are gone all the same. This goes with README.md's open question.
- **Should "New comet" take the place of "Throw it"?** A double click is safe. But a second, separate click on the same spot wipes out the comet that was just painted, with its timeline, and can't be undone.

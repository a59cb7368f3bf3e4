# Reviews

All seven bugs below have been fixed, and the owner has settled all seven questions as built. README.md says what holds today.

## 2027-01-08, after the "Outburst" button
Three bugs, none of which loses anything. SPEC.md's rules for mass, eruptions and release times held wherever I tried them.

**Tried on the page, in Chromium:** 28 window sizes; 750 random presses, strokes, drags and moves of the timeline; a comet's whole life and its replacement; a waiting outburst across a look at the past and a lost GPU; and a double click and a double tap on "Throw it", whose second half is rightly ignored. **On the world behind the page:** two hours left alone (13 comets, of 8 to 10½ minutes each, always with both tails); six comets painted all over; an outburst in each of 3,000 ticks, and its replay; a press during a fade; and touches along stripes of many ages, orbits and zooms.

### Bugs, worst first
1. **A touch in the middle of an old outburst's stripe can find another day's dust.**
   - Input: in a window of 1920 by 1080, go to day 40, press "Outburst", and unpause. Run past day 180, go back to day 180, and touch the bright stripe at (1024, 89) with "Same moment".
   - Right: "This dust all left 139 days ago", as at (1023, 88), which is just as bright. README.md says that a touch on an outburst's stripe, as it's drawn, finds that stripe and not the fainter dust under it, and the ticket wants one "that can be followed for months".
   - Seen: "141 days ago", so the highlight, the marks and "Watch it leave" are for a day that had no outburst.
   - It comes sooner near the star. In the same window, go to day 134, and throw the comet by dragging it 70 pixels straight down from (1099, 514). Run past day 170, go back to it, press "Outburst", run past day 260, and go back to that. Of 60 touches along the stripe's middle, five said "90 days ago" and not 89: (511, 596), (441, 671), (418, 702), (361, 794) and (317, 894). On the world behind the page it also happened at 1440 by 900, and more often when zoomed in or in a larger window. I didn't see it at 960 by 600.
2. **On a small phone on its side, the brushes' panel hides the comet and the star.**
   - Input: open the page at 568 by 320, which is one of the sizes that the tests call a phone.
   - Right: the comet can be seen, and caught to be thrown. README.md says that it stays in view, and the tickets ask for controls that fit a phone either way up.
   - Seen: both are behind the panel, with the comet under the brushes' buttons. By the camera's figures it stays behind the controls for all of the first minute, and nine of the first ten new comets wait there too. At 640 by 360 it's never hidden. The last closing note mentions this, but README.md doesn't.
3. **On the same phone upright, the controls run off the screen.**
   - Input: open the page at 320 by 568.
   - Right: they fit, as they do at 360 by 640.
   - Seen: the button reads "New com", since its last 18 pixels are past the right edge, and the brushes' panel is cut off by 6. The page can't be scrolled. Both can still be used.

### For the owner to decide
- **Should a touch on an ordinary stripe find that stripe too?** It finds the nearest grain, however faint, as README.md says. I touched the middle lines of the opening comet's stripes at 960 by 600. On day 135, 11 of 489 touches found dust more than two days from the stripe's. On day 300 it was 76 of 238, and up to 15 days.
- **Should the page say when an outburst came to nothing?** Over the opening comet's life, a press would shed no dust, and so make no stripe, at 5% of moments. Outside the frost line it never sheds anything. The button just comes up again, and in the past the later days are gone all the same. This goes with README.md's open question.
- **Should "New comet" take the place of "Throw it"?** A double click is safe. But a second, separate click on the same spot wipes out the comet that was just painted, with its timeline, and can't be undone.

## 2027-01-09, a second look at the same code
Four more bugs. The first can lose the later days of a timeline, and the others are in the layout. The review above still stands, and I didn't repeat it.

**Tried on the page, in Chromium, much of it on the real clock:** an emulated touch screen at about 25 sizes, some with room left for a browser's bars; larger default fonts; right, middle and two-button presses, and a release that never arrives; both sliders held, focused and interrupted while time runs; double presses through the guide as it closes; 1,200 random steps of up to three fingers; a comet caught during its fade; and the hints beside very old and very thin fans. **On the world behind the page:** whole lives at five spins and on five orbits (7 to 27 minutes, and all were replaced); orbits that graze the frost line; and an hour in the cold, followed by a throw and a replay of 1,000 days. Nothing panicked, and the mass figures added up to 100% after each random step.

### Bugs, worst first
1. **If a press's release never arrives, the page takes the button to be still down, and can discard the later days.**
   - Input: at 960 by 600, go to day 100. Press in the close-up's haze at (148, 219), and then move the mouse to (148, 314) with no button down and no release in between. That's what a page can get when a menu opens during a press, as on Ctrl-click on a Mac. I sent those events to Chromium myself, since it has no menus here, so try it on a real desktop too.
   - Right: nothing changes. README.md says that it takes a stroke or a throw to change the past, and a mouse with no button down makes neither.
   - Seen: the hovering mouse painted the comet, and the timeline's end went from day 151 to day 100. After the same press on the comet in the sky, at (528, 277), the aim followed the hovering mouse. The next click, on empty sky, threw the comet and discarded the later days too.
2. **With a touch screen, the toolbar lies over the brushes' panel on common phones held on their side.**
   - Input: open the page with a touch screen (`tab.add_touch_screen()`) at 640 by 360, or at 896 by 414.
   - Right: no control covers another, as with a mouse at those sizes. The ticket and README.md say that the controls fit a phone either way up.
   - Seen: the toolbar covers 41 and 39 pixels of the panel, so "Dust shed" reads "Dust". At 640 by 360 it covers the fast end of "Spin" too, and a tap there does nothing. They also overlap at 667 by 375, 915 by 412 and 926 by 428, and even with a mouse at 601 by 360. They don't at 740 by 360 or 844 by 390.
3. **The brushes' panel hides the comet on larger phones than the review above found, and upright too.**
   - Input: open the page with a touch screen at 375 by 553, which is about what a phone of 375 by 667 leaves inside its browser's bars. Press "New comet", "Throw it" and "New comet", paint a dab, and wait five seconds.
   - Right: the comet can be seen. README.md says that it stays in view.
   - Seen: the caption says "Now drag from the ring to throw it", but the comet is behind the panel, with only the top of its ring showing. By the camera's figures, three of the first ten new comets wait there, and two do at 640 by 360 with a touch screen. On that phone's side, at 667 by 331, the opening comet is behind the controls for 43% of its first minute. It was never hidden at 375 by 667, 390 by 664 or 844 by 340.
4. **With the browser's font size at its largest preset, the timeline collapses on a laptop.**
   - Input: set the browser's default font size to 24 ("Very large"), open the page at 1280 by 720, and go to day 100.
   - Right: the timeline is a panel that holds its words and its slider. There's room for one.
   - Seen: the panel is 36 pixels wide. "Day 100 · 0.60 AU" spills out of it on five lines, and the slider is 98 pixels long for up to 1,000 days, where it's usually 392. At 1366 by 650 the panel is 70 pixels wide.

### For the owner to decide
- **Should a slide that starts on the fan, close to the head, throw the comet?** Any press within 30 pixels catches it, and a comet in flight has no ring to show that. At 960 by 600, I went to day 100 and slid along the fan from (505, 270), as "How it works" invites. That threw the comet and discarded the later days.
- **Should the hint about the fan wait until one can be seen?** It comes as soon as there's any dust. Give the first new comet a dab of dust at its left end, and drag it 117 pixels sideways, clockwise round the star. On day 390 the caption can say "Touch the golden fan", and the picture has nothing golden in the sky.
- **Should "too cold" be said of a comet that will warm up by itself?** Give the first new comet a dab of dust in the middle of its larger lobe, and press "Throw it". From day 105 the caption says "Try a throw nearer the star", though it's falling toward the star and erupts a week later. It says so again from day 362, beside a bright fan. Both follow the rule of 90 days.
- **Should catching a fading comet bring the picture back, as pausing does?** I caught one a second and a half into its fade, and ten seconds later the sky, the arrow and the dashed orbit were still dim.

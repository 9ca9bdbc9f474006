# Reviews

All four of the bugs below have been fixed, and Move in now no longer does what the first question
describes. The owner has left the other eight as they are, and README.md lists them as limits.

## 2027-01-09, of 006c462

Two bugs were found. Neither breaks a proved rule or loses a save.

**Tried,** on the built page in Chromium, by mouse, keys and touch, at 1280 by 800, 360 by 640 and
844 by 390. None of this went wrong:

- Two random 200-year voyages, with 82 presses of Move in now and 140 moves. The spare beams, 1,187
  walks and each of those 82 choices of home agreed with a separate model. So did the contentment
  after each move with its question, and the page after each of 16 reloads with the page before.
- Double clicks and taps, keys behind an open question, and a lane dragged off the canvas.
- Going Back to an old page, and waking a frozen one, after another tab had played on. Full storage,
  and a save that can't be loaded.
- A save of 6,196 orders, which loaded in under a second, with its register and tour.

Every case below is on seed 1, with nothing done but what's said. To start one, store
`{"seed":1,"orders":[]}` under `voyage` in the browser's local storage, and reload.

### Bugs

**1. A click on the upper part of a roof acts on the plot behind the house.**

- Input: in year 0, press Unroll, choose Take down, and click the middle of the roof of Thimble
  House, at V2. That's (332, 536) in a window of 1280 by 800, or a tap at (103, 314) at 360 by 640.
- Right: it asks "Take down Thimble House?", since the house is what's drawn at that point.
- Seen: the lane at V3 is taken down, with no question or notice. A mouse's caption says V3 first, but
  a finger gets no warning, and Undo only lasts until the year turns.
- It takes larger things too. Take down A7, build a school on C7, and click C6's roof with Take down,
  at (618, 307) on the map. The school goes.
- At the same point of V2's roof, Look shows "The lane at V3", and Move says "Nobody lives at V3."
  On the map, about the upper half of a home's roof does this. It happens rolled up too, as at
  (340, 578). The top of a cargo stack and an orchard's back tree also miss.

**2. A new couple who move in now, and lose that home in the same year, drop out of contentment.**

- Input: in year 0, press Move in now for Cleo & Tariq, and contentment is 93%. Take down M1, and
  answer yes. Their card says "Lost their home in year 0" and "There’s no vacant home for them."
- Right: 90%, since ten of the eleven families have every wish and one has none. README.md says that
  after Move in now they're "housed like anyone else", and the help says that "a family that's left
  without a home has none". Taking down W5 at the launch does give 90%.
- Seen: contentment rises to 100%, so making them homeless is rewarded. Once the year turns, the
  chart keeps 100% for year 0.
- Likewise in year 4: take down A7, build on R3, move Basil & Isak in, and take down R3. Contentment
  stays at 93%.

### For the owner to decide

Each of these looks deliberate, or is a gap that README.md names, but could hurt a player.

1. **Should Move in now warn when it costs another family the home that suits them?** In year 0, take
   down A7, P6 and P2, and build homes on Q8 and W3. Cleo & Tariq's card has W3, 8 and 18 minutes from
   their parents. Press Move in now for Wim & Bram. Quinn & Ulla now take W3, and Cleo & Tariq get
   M1, at 40 and 42 minutes. Without the press they get W3. Only the cards show the change.
2. **Should a move's question mention a waiting family's walk that it spoils?** In year 4, take down
   A7 and build on A3, which suits Basil & Isak. Move J3 to M1. The question doesn't name them, but
   after a yes they're 44 minutes from Basil's parents, where it was 26.
3. **Should a long lane follow the drag?** It always goes the short way round. Take down A7 and M7,
   unroll at 1280 by 800, and drag a lane across the screen from R1 to H1. Ten beams go on R1, Q1, P1
   and so on to H1. All but the ends are off the screen, and nothing is laid where the pointer went.
4. **Should "idle" look a year ahead, as the other advice does?** In year 29, Kepler School, at K5,
   is listed as standing idle. Take it down and turn the year, and Otto & Sol are 34 minutes from a
   school, 10 too many. Contentment is 51%, against 53% if it's left, and Undo is gone.
5. **Should a player be able to get back a save that couldn't be loaded?** The notice says that a
   copy is kept, but nothing on the page restores it, and a second such save replaces the copy.

## 2027-01-09, a second look, of 354b1d9

Two more bugs were found. Neither breaks a proved rule or loses a save. The code hasn't changed since
the review above, so its two are still open.

**Tried,** on the built page in Chromium, mostly with its animations on. None of this went wrong:

- About 5,000 random clicks, taps and keys in two windows on one voyage, through arrivals and new
  voyages. There was no error, and the two windows' figures agreed whenever they were compared.
- Villages with nothing standing, with all 192 plots paved, with 40 homes, and with a winding lane,
  each to the arrival. In year 150, a year's turn or Find a move took under 0.2 seconds.
- Storage that's blocked, a search of the register, and the shortcuts with Caps Lock or Shift.
- 24 window sizes, from 360 by 640 to 1366 by 600. In a wide window that's 545 to 600 high, the
  tools have to be scrolled to reach Undo.
- Outside the page, 200 years of births and deaths on each of 4,800 seeds. There were always 38 to 77
  people, so no village died out or ran out of names.

The cases start as those above do, on seed 1, and in a window of 1280 by 800 unless one says otherwise.

### Bugs

**1. A double click on a question's button takes down whatever is behind the button, even on Cancel.**

- Input: in year 0, press Unroll, choose Take down, and click the wall of Thimble House, at V2. At
  "Take down Thimble House?", double-click Cancel, at (687, 446).
- Right: nothing is taken down, since the player said no and never pointed at anything else.
- Seen: the lane at D4 is taken down, with no question or notice, and the spare beams go from 0 to 1.
  A school that has been built on D4 goes in the same way. Undo only lasts until the year turns.
- A double click on Take it down removes V2 and also the lane at F4. Rolled up, at 1366 by 768, it
  removes V2 and the cargo stack at G1. The clicks on the map were 60 to 300 ms apart.
- On the map with Take down in hand, a double click on New voyage's Cancel removes D4 too. By touch,
  on the map at 844 by 390, a double tap on V2's Cancel removes the lane at E4.

**2. A house says that it was home to people who died before their family came to it.**

- Input: in year 15, take down P2, where Quinn lives alone, since Ulla died in year 14. Build a home
  on A1, press Move in now for Quinn, and Look at A1.
- Right: it names Quinn, and not Ulla. README.md says that a story "names everyone who has lived
  there", and Ulla died before this house was built.
- Seen: "I was raised in year 15. All six of my beams came from Plum Cottage. I’ve been home to Quinn
  & Ulla." If Quinn waits for the year to turn it's the same, and the arrival's tour tells it so.
- The one who did live there can be left out altogether. In year 143, take down S5, press Move in now
  for Nell, and Look at P2. Nell is alone there, but the story ends "then Delphi & Wolf". Those are
  Nell's parents, who had both died and never lived at P2. At the arrival it still doesn't name Nell.

### For the owner to decide

1. **Should Enter act on the plot that's marked in red?** In year 0, Look at the school at T3, press
   6, and rest the mouse on D2. The caption says "D2 · Cargo stack", and D2 is outlined in red. Enter
   takes down the school, which teaches four families, with no question.
2. **Should the tour show a house's story on a small phone?** At 360 by 640, after the arrival, tap
   "Hear what each house used to be". The panel is 80 pixels high, and shows only "House 1 of 11"
   between its buttons. The story starts 75 pixels below the screen, so it has to be scrolled to.
3. **Should a phone always say that no move would be agreed to?** At 360 by 640, in year 0, choose
   Move and tap V2, and the caption says so. Look at T3 first, and it goes on saying "T3 · Meridian
   School". No home is marked, and nothing says why.
4. **Should Look back reach the village as it was launched?** Take down A7 in year 0, as the welcome
   advises, and play to the arrival. The slider's first stop, under "Launch", has no gantry at A7.

# Village Around the Sky

This is a game about keeping a village fit for its families, on the inside of a turning starship
that's two hundred years from anywhere. The ship has 240 beams and will never have another, so
whatever you build comes from something that you take down. Children grow up, pair off and want to
live near their aging parents, and the layout that suited everyone slowly stops fitting. Your aim is
to keep them content. On arrival, each house tells you what it used to be.

## Start it

The game is a web page that's written in Stet and drawn on a 2D canvas. Stet's pages are
experimental, and this one has only been tried in Chromium. You need Node 22.15 or later, and the
tests need Chromium too.

    stet run --watch    # serves it at http://127.0.0.1:8080
    stet prove          # proves the claims
    stet test           # runs the tests

## House the first couple

Every voyage begins with the same village, and with one couple waiting for a home. The people's
names differ, but these steps always work. If you've played before, press **New voyage** first.

A plot's address is a letter from the ship's rim, and a row that's counted from that rim. The caption
gives the address of whatever you point at.

1. Choose **Take down**, and click the launch gantry at A7. It's the blue tower above the letter A,
   at the far end of the floor. You now have 18 spare beams.
2. Choose **Home**. The best plots are numbered with the couple's combined walk to their parents.
   Click W3, which is numbered 26.
3. Read the couple's card, under Families. It says "Next year they’ll take Pepper House, at W3.", with
   8 minutes to one partner's parents and 18 to the other's. The welcome says "That will suit them."
4. Press **Next year**, choose **Look**, and click W3. The house says "I was raised in year 0. All six
   of my beams came from the launch gantry at A7.", and names the couple. Below that is the history of
   beams 79 to 84. You have 12 beams left.

Now press **Play** to let the years pass, and watch for signs over the houses. Answer them by building
a **Home**, a **School** or an **Orchard**, by dragging out a **Lane**, or with **Move**. You can Look
at anything to see its family's walks, its story and the lives of its beams. Drag to turn the ship,
scroll or pinch to zoom, and **Unroll** it into a map. Press `?` for the help and the keys.

## What's proved, and what's only tested

A proof covers every village and every order that can be given in it, such as to build, to move or to
turn the year. A test covers only the cases that it tries. The numbers are those of the rules below.

**These things are proved.**

- **No beam is made or lost, or forgets anything** (1, 2). An order is accepted just when it's
  possible and the ship hasn't arrived. It builds or takes down just what it says, from the top of the
  pile, and a refused one changes nothing (7).
- **Families take the best vacant homes in turn,** ties included, and go on waiting only if none is
  left (3). No home is shared, and nobody is turned out unless you ask for it (5).
- **A walk's time is that of the quickest real path,** whichever way round it goes, and the walk back
  takes as long (4).
- **People are born, pair off and die only when the year turns,** and no couple who pair off on the
  voyage are close kin (8).
- **Move in now houses families in turn, and overtakes nobody** (12, 13). It's accepted just when a home
  is forecast for the family. It leaves every forecast, every beam, the year, and everyone's last move
  or loss of a home as they were. A family that goes out of turn in an old save takes a home that
  nobody lived in or was going to get.
- **A move is accepted just when none of the four reasons applies,** and is otherwise refused for the
  first that does (15). It changes the homes of those on its two plots alone, touches no beam,
  and leaves nobody homeless. Among housed families, it mends at least one walk to parents and spoils
  none.
- **Move marks just the homes that would be agreed to,** and asks only about those. Each offer of Find
  a move would be agreed to, and would mend one of that family's walks (16, 17).
- **Advice comes true, if nothing else is done before the year turns** (18, 19). A numbered site is an
  open plot, a home there goes to that family, and the number is their combined walk to the parents
  who are alive now. A site is green, and a card's home suits, just when it will be near enough next
  year, and no death can make it too far.

**These things are only tested.**

- **The page is only tested,** in Chromium: that a click acts on what it points at, and that what's
  shown is what the rules worked out. The tests cover the tools, the keys, interrupted gestures, double
  presses, two tabs and small screens. They read back the figures, the lists, the canvas's numbers and
  chosen pixels, and compare pointing with the pixels of every kind of building, in both views. Zoom
  and touch are tried on a home's roof alone.
- **Undo, loading and the founding village are only tested.** A save that loads is proved to have the
  seed and orders that were saved, but not to play out as it did before (6), so tests pin how several
  old saves play out. That no founder is paired twice is checked when a voyage begins.
- **It's only tested that the game never hangs or stops with an error.** That's proved just of finding
  a walk's time.
- **The wishes, the places at schools and orchards, and contentment are only tested** (9 to 11). The
  proofs cover just the wish to be near parents, and that a waiting family which has lost a home is
  counted, with no wish met.
- **Who is born, pairs off and dies is only tested,** and so is that what you build makes no difference
  to them, and that the founding couples aren't close kin.
- **The words are only tested.** That means the chronicle and the stories, whom a card says is ahead,
  what a move's question says, and the names and figures in a refusal.
- **The rest of the advice is only tested.** That means that any sites are numbered or moves offered,
  that they're the best, a card's reason when there's no site, which family is advised, each single
  walk's minutes and color, and what's called idle.

Many of those tests play whole voyages or drawn villages. They check choices of home and walks against
a separate path finder, moves and offers against a separate model, and advice by building a home on
every open plot in turn. The rest of the picture was only checked by eye. That includes its animation,
and whether one label covers another, except that the parents' signs are tested to cover no number.

## The rules

### Rules that must always hold

The first four come from the brief, SPEC.md. Where that's silent, the details are this page's choices.

1. **The stock never changes.** Each of the 240 beams is in one building or on the spare pile. A
   standing building has all the beams that its kind needs, and no plot has two buildings.
2. **Each beam keeps its full history.** Building adds one entry to each beam that it uses, and nothing
   else adds or changes any, so a building is always remembered by as many beams as it took. Undo is
   the one way back: it withdraws an order, as though it had never been given.
3. **A couple takes the vacant home with the shortest combined walk to their parents.**
   - Families choose when the year turns, in the order that they paired off. One whose home is taken
     down chooses again in the same way. If no home is vacant, they wait.
   - Parents count if one of them is alive and they have a home. A partner who has died has no parents
     to visit.
   - A tie goes to the home with the shortest combined walk to the homes of the couple's living
     children who have paired off, and then to the oldest.
4. **Walks wrap round the cylinder,** but not through its end walls. Crossing a plot takes 2 minutes by
   lane and 6 otherwise, whatever is built there.
5. **A home holds one family,** and nobody lives anywhere but a standing home. A family keeps its home
   until you move them or take it down, or until its last member dies or pairs off.
6. **A saved voyage always replays to the same village,** as the owner has settled. Later work may add
   new kinds of order, but may not change what the old ones do.

### Beams, people and wishes

7. **A home takes 6 beams, a school 12, an orchard 3 and a plot of lane 1.** None is spare at the
   launch. Taking something down gives back all of its beams, and the last recovered are the first to
   be used. An order that's refused changes nothing, and none is accepted after the arrival in year 200.
8. **Who is born, pairs off and dies depends on the voyage's seed,** and not on what you build. It all
   happens as the year turns. Nobody pairs off with a parent, grandparent, sibling, aunt, uncle or
   first cousin.
9. **A housed family has these wishes,** by this year's ages. A sign over its house shows any that
   isn't met.
   - 💔 Each partner wants their parents within 28 minutes, or 14 once one of those parents is 65.
   - 🎓 A family with a child from 5 to 17 wants a place at a school within 24 minutes.
   - 🍎 Every family wants a place at an orchard within 16 minutes.
   - 👥 They want no more than 2 families on the eight plots round them.
   - 📦 They want to stay put. They miss a home that was taken down for 6 years, and one that they moved
     from for 2. If both apply, it's one wish, which lasts until the later of those ends.
10. **A school takes 5 families, and an orchard feeds 4** once it has grown for 3 years. Their places go
    to the shortest walks first.
11. **Contentment is the average share of its wishes that a family has,** and a year's score is the
    contentment that it ends with. A family without a home has no wish met. A new couple who haven't
    yet had a home are left out in the year that they pair off.

### Moving in now

12. **Move in now gives a waiting family its turn early.** Their card has the button just when it
    forecasts a home for them, and they take that home at once, with no question and no beams. Every
    waiting family ahead moves in first, in order, each to the home on its own card, and the card names
    them beforehand. Those behind go on waiting for the same homes. It's all one step to Undo.
13. **Taking a home isn't a move,** whether it's done early or when the year turns. It gives a family
    no old home to miss and no years to wait, and it ends neither for one whose home was taken down.
    From then on they're housed, so their wishes count, they aren't advised, and Move can take them.

### Moving house

14. **A move takes a whole housed family to another standing home,** at once and for no beams. If that
    home is lived in, the two families swap. A mover may take a home that was forecast for a waiting
    family, and the forecast and the advice follow.
15. **Families have to agree.** The walks that count are those from every housed family to their
    parents, as their wishes judge them. A move is refused for the first of these reasons that applies.
    1. Nobody lives on the first plot, or the second isn't another home.
    2. Either family moved, or had its home taken down, less than six years ago. Each such family is
       named, with the first year that they'd move.
    3. A walk that's short enough would become too long. If several would, just one is named. One
       that's already too long may get longer.
    4. No walk that's too long would be mended.
16. **With Move, you pick a family's home, and then one of the homes that it marks** as agreed to.
    - You're asked first. The question shows who goes where, every wish of anyone's that would become
      met or unmet, contentment before and after, and each waiting family whose forecast would change.
    - The tool keeps hold of the first home after a refusal or a no. It lets go at Escape or **Let go**,
      when a tool is chosen, and when the village changes. A second Escape goes back to Look.
17. **Find a move offers the three best agreed moves** that would mend one of a family's walks, whether
    it's they or their parents who move.
    - It's beside each housed family whose walk to parents is too long, under Families, Who lives here
      and Who walks here. The offers are put away when the village changes.
    - The best mends the most walks in the whole village. Ties go to the highest contentment shown
      afterwards, then by the plot moved from, and then by the plot moved to, each by row and then
      letter. A swap counts once, as from the earlier of its plots.

### Advice

18. **Advice looks one year ahead,** and never changes who takes which home. A waiting family is advised
    by the ages that their parents will have next year, so a parent who is 64 now means 14 minutes.
    That goes for the sites' colors and ranking, the previewed walks, the family's card and the pause
    for a new couple. It foresees no deaths.
19. **Home numbers a plot only if the family would take a home that's built there now,** with nothing
    else changed. That leaves out the plots that a family ahead would take, and those that they'd pass
    over for a vacant home. The ten best that remain are shown: first the green ones, which are near
    enough, then by the shortest combined walk, and then by row and letter. A family with no parents to
    visit gets no numbers, and parents who will have no home next year don't count.
20. **A family needs help if its forecast has no home, or one that's too far.** Its card then has Find
    a site. If they have parents to visit but no plot is left to number, the card says why instead. It
    names a family ahead who would take the plot that would otherwise rank first, or else the home that
    they'd still choose. With neither to name, it says that there's no open plot.
21. **Find a site picks the family that Home advises,** until a home is built or the year turns, in any
    tab. Undo neither ends that nor brings it back. At other times, or if that family has moved in,
    Home advises the first family that needs help and has a plot to number, or else the first that
    needs help, or else the first that's waiting.

### What the village remembers

22. **The chronicle has a line for each home that's taken, and for each move or swap.** Move in now goes
    under the year of the press.
23. **A house's story names each family that has lived there,** in order, with "again" for one that came
    back. It calls a family what it was called as it came, which is by its living partners, or else by
    the children who were left. At the turn of a year, that's the name that was on its card. Children
    count as born under the roof that their family had at the time.

### The clock, saving and pointing

24. **The clock stops** when you use any tool but Look, when you press Move in now or Find a move, and
    when a new couple has no home near their parents. A switch under Families turns that last pause off.
25. **The voyage is saved in the browser after every change.** Until the first, a reload brings other
    people. Every tab plays the same voyage, and if another tab changes it while a question is open, a
    yes does nothing. If a save can't be loaded, the page says so and plays on without it, and keeps
    its text in the browser's storage, under `voyage.unread`.
26. **Undo takes back one thing that you did at a time,** for up to 100 steps, until the year turns, the
    page is reloaded or another tab plays. The owner has settled that it needn't last any longer.
27. **With Look, Take down or Move, any part of a building as it's drawn means that building,** apart
    from its smoke and its shadow. Where two overlap, it's the front one, and a sign comes before both.
    The gaps in a gantry or a mast count as part of it, unless another building shows through them.
    Move reaches a home that's behind something else, and the building tools point at the ground.
28. **A double click or tap on a dialog's button does just what a single one does.** For half a second,
    a press where the button was does nothing. The same goes for Let go, a notice's button, and a click
    outside the help.

## Limits

The owner has settled that these are acceptable.

- A killed browser may lose the last minute of play.
- The page suits screens from 360 by 640 upright, and 844 by 390 sideways. On those, neighboring
  numbers may overlap until the ship is unrolled. Smaller screens may be cramped.
- A move can take a waiting family's parents too far from the home on their card, and its question
  doesn't mention that.
- A dragged lane goes the short way round the ship, whichever way the pointer went.
- A building is called idle if nobody would miss it by this year's ages, so an idle school may be
  wanted next year.
- Nothing on the page brings back a save that couldn't be loaded, and a second one replaces its copy.
- Enter acts on the selected plot, even while the caption and the red outline show the mouse's.
- At 360 by 640, the panel has to be scrolled to reach a house's story in the arrival's tour.
- On a phone, Move stops saying "No move would be agreed to" once something has been looked at.
- The arrival's Look back starts at the end of year 0, so it can't show the village as it was launched.

## The code

| In site/src | |
|-|-|
| rules/ | This is the game, with no vars or views, and all of the claims are here. Start at `Voyage.obey`, in voyage.stet. |
| words/ | These plain functions make the names, stories and other sentences. |
| scene/ | This has the camera, paints the canvas, and says what a point means. Text goes through the `Lettering` port, so that tests can read it. |
| The rest | These are the page's state and views. |

The proofs stop at `Voyage.obey`, `Voyage.move_in_now` and the functions that give advice. Their claims
take the rules from choosing.stet, agreeing.stet and obeying.stet, and the tests have slow models in
plain.tests and plain_moves.tests. All of those are in rules/, and repeat the code on purpose, so that
one slip can't change both. The tests share their orders and villages in rules/samples.tests, their
steps on the page in playing.tests, and their reading of the canvas in reading.tests.

A save is a seed and a list of orders, which is replayed on loading. A press of Move in now is saved as
a `move_in` order for each family that moved in. An old save in which one went out of turn still
replays that way.

The page uses Stet's look, icons, dialogs, toasts, tabs, tooltips and shortcuts, and extra/gestures,
extra/undo and extra/data_table. It leaves extra/zoomable, which pans a picture that has edges, since a
drag here has to turn the ship without end.

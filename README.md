# Village Around the Sky

A village on the inside of a turning starship, two hundred years from anywhere. The ship has 240
beams and will never have another, so whatever you build comes from something that you take down.
Children grow up, pair off and want to live near their aging parents, and the layout that suited
everyone slowly stops fitting. On arrival, each house tells you what it used to be.

It's a web page written in Stet, and drawn on a 2D canvas. Stet's pages are experimental, and this
one has only been tried in Chromium.

    stet run --watch    # serves it at http://127.0.0.1:8080
    stet prove          # proves the claims
    stet test           # runs the tests, which need Node 22.15 or later and Chromium

## What the owner has settled

- A saved voyage must always replay to the same village. Later work may add new kinds of order, but
  may not change what the old ones do.
- Undo needn't outlast a reload, or 100 steps.
- A killed browser may lose the last minute of play.
- The page suits screens from 360 by 640 upright, and 844 by 390 sideways. On those, neighboring
  numbers may overlap until the ship is unrolled. Smaller screens may be cramped.

## How to play

- **Take down** some of the blue launch gear, and build a **Home**, a **School** or an **Orchard**
  with its beams, or drag out a **Lane**. With Home in hand, the best plots for a waiting couple are
  numbered with their combined walk.
- **Move in now,** on a waiting family's card, puts them in the home that it names without waiting
  for the year to turn, so that you can see how it suits them while you can still undo. Any families
  ahead of them move in first.
- **Move** a family nearer to their parents, or their parents nearer to them: pick their home, and
  then one of the homes that are marked. **Find a move**, in the panels, offers the best three.
- **Play** lets the years pass. It pauses when you use a tool, or when a new couple has no home near
  their parents. You can undo up to 100 steps, until the year turns, the page is reloaded or another
  tab plays.
- **Look** at anything to see its family's walks, its story and the lives of its beams.
- Drag to turn the ship, scroll or pinch to zoom, and **Unroll** it into a map. Press `?` for the
  families' wishes and the keys.

The voyage is saved in the browser after every change, and until the first, a reload brings other
people. Every tab plays the same voyage. If another tab changes it while a question is open, a yes
does nothing.

## The rules

The brief gives the first four. Where it's silent, the details are this page's choices.

1. **The stock never changes.** Each of the 240 beams is in one building or on the spare pile. None
   is spare at the launch, and the last beams recovered are the first to be used.
2. **Each beam keeps its full history.** Undo is the one way back: it withdraws an order, as though
   it had never been given.
3. **A couple takes the vacant home with the shortest combined walk to their parents.**
   - Families choose when the year turns, in the order that they paired off. One whose home is taken
     down chooses again in the same way. If no home is vacant, they wait. Move in now brings their
     turns forward, in the same order.
   - Parents count if one of them is alive and they have a home. A partner who has died has no
     parents to visit.
   - A tie goes to the home with the shortest combined walk to the homes of the couple's living
     children who have paired off, and then to the oldest.
4. **Walks wrap round the cylinder,** but not through its end walls. Crossing a plot takes 2 minutes
   by lane and 6 otherwise, whatever is built there.
5. A home holds one family, until they move, or its last member dies or pairs off.
6. Places at schools and orchards go to the shortest walks first.
7. Who is born, pairs off and dies depends on the voyage's seed, and not on what you build. Nobody
   pairs off with a parent, grandparent, sibling, aunt, uncle or first cousin.
8. A family that has lost its home has no wish met until it's housed, in contentment and in the year's
   score. A new couple who haven't yet had a home are left out in the year that they pair off.

## Pointing

- **With Look, Take down or Move, any part of a building as it's drawn means that building,** apart
  from its smoke and its shadow. Where two overlap, it's the front one, and a sign comes before both.
  The gaps in a gantry or a mast count as part of it, unless another building shows through them.
- **Move reaches a home** that's behind something else, and **the building tools point at the ground.**
- **A double click or tap on a dialog's button does just what a single one does.** For half a second,
  a press where the button was does nothing. The same goes for Let go, a notice's button, and a click
  outside the help.

## Moving in now

A waiting family's card has **Move in now** just when it names a home for them. That puts them in the
home at once, with no question and no beams, and the year stays as it is. Like building, it stops the
clock, is saved, reaches other tabs, is undone in one step, and is impossible after the arrival.

- **Every waiting family ahead moves in first,** in their order, each to the home on its card. The
  card names them beforehand, and the one Undo takes it all back.
- **They're then housed like anyone else.** Their wishes count toward this year's contentment, by this
  year's ages. They're no longer advised, and Move can take them.
- **It isn't a move.** It gives them no old home to miss, and no years to wait. If their home was
  taken down, they still miss it, and still won't move, until six years after they lost it.
- **Those behind go on waiting,** for the same homes.
- **The village remembers** it as it does any family's taking a home, under the year of the press.

## Moving house

A move takes a whole housed family to another standing home, at once and for no beams. If that home
is lived in, the two families swap. Waiting families can't be moved. A mover may take a home that was
forecast for one of them, and the forecast and advice follow. Like building, a move stops the clock,
is saved, is undone in one step, and is impossible after the arrival.

- **Families have to agree.** The walks that count are those from every housed family to their
  parents, as their wishes judge them this year. A move is refused for the first of these reasons:
  1. Nobody lives on the first plot, or the second isn't another home.
  2. Either family moved, or had its home taken down, less than six years ago. Each such family is
     named, with the first year that they'd move. A waiting family's taking a home isn't a move.
  3. Anyone's walk that's short enough would become too long. If several would, just one is named.
     One that's already too long may get longer.
  4. No walk that's too long would be mended.
- **A family that moves misses its old home for two years.** If the new one is taken down, it's six
  years from then, and still just one wish.
- **The Move tool** marks the homes that would be agreed to. It keeps hold of the first home after a
  refusal or a no. It lets go at Escape or **Let go**, when a tool is chosen, and when the village
  changes. A second Escape goes back to Look.
- **You're asked first.** The question shows who goes where, every wish of anyone's that would become
  met or unmet, contentment before and after, and each waiting family whose forecast home would change.
- **Find a move** is beside each housed family whose walk to parents is too long, under Families, Who
  lives here and Who walks here. It offers the three best agreed moves that would mend one of their
  walks, whether it's they or their parents who move. Best is the most walks mended in the whole
  village, then the highest contentment shown afterwards, then the plot moved from, and then the plot
  moved to, each by row and then letter. A swap counts once, as from the earlier of its plots. Asking
  stops the clock, and the offers are put away when the village changes.
- **The village remembers.** The chronicle has a line for each move or swap. A house's story names
  each family that has lived there, in order, with "again" for one that came back. It calls a family
  what it was called as it came: by its living partners, or else the children who were left. At the
  turn of a year, that's the name that was on its card. Children count as born under the roof that
  their family had at the time.

## The advice

Advice changes nothing about who takes which home.

- **It looks one year ahead.** A waiting family is advised by the ages that their parents will have
  next year, when they move in, so a parent who is 64 now means 14 minutes. That goes for the sites'
  colors and ranking, the previewed walks, the family's card and the pause for a new couple. It
  foresees no deaths. Housed families' wishes, and contentment, go by this year's ages.
- **A plot is numbered only if that family would take a home that's built there now,** with nothing
  else changed. That leaves out the plots that a family ahead would take, and those that they'd pass
  over for a vacant home. The ten best that remain are shown: green first, then the shortest combined
  walk, and then by row and by letter. A family with no parents to visit gets no numbers, and
  parents who will have no home next year don't count.
- **A family needs help** if the forecast gives them no home, or one that's too far. If they have
  parents to visit but no plot is left to number, their card says why in place of Find a site. It
  names a family ahead who would take the plot that would otherwise rank first, or else the home that
  they'd still choose. With neither to name, it says that there's no open plot.
- **Find a site picks the family to advise** until a home is built or the year turns, in any tab. Undo
  neither ends that nor brings it back. At other times, or if that family has moved in, Home advises
  the first family that needs help and has a plot to number, or else the first that needs help, or
  else the first that's waiting.

## Limits

The owner has chosen to leave these as they are. REVIEWS.md has a case of each.

- A move's question doesn't mention a waiting family's walk that the move would spoil.
- A dragged lane goes the short way round the ship, whichever way the pointer went.
- "Idle" goes by this year's ages, so an idle school may be wanted next year.
- Nothing on the page brings back a save that couldn't be loaded, and a second one replaces its copy.
- Enter acts on the selected plot, even while the caption and the red outline show the mouse's.
- At 360 by 640, the tour's panel has to be scrolled to reach a house's story.
- On a phone, Move stops saying "No move would be agreed to" once something has been looked at.
- Look back starts at the end of year 0, so it can't show the village as it was launched.

## What's proved

These rules are proved for every village and every order, such as to build, to move or to turn the
year. The proofs leave out three things, which are only tested:

- **The page:** that a click acts on what it points at, and that what's shown is what the rules
  worked out.
- **Undo, loading and the founding village.** A save that loads is proved to have the seed and orders
  that were saved, but not to play out as it did before.
- **That the game never hangs or stops with an error.** That's proved only of finding a walk's time.

Of the wishes, only the one to be near parents is proved. Of contentment, it's only proved that a
waiting family that has lost a home is among those counted, with no wish met. The sum is only tested.

**Beams**
- There are always exactly 240 beams, each in just one place. A standing building has all the beams
  that its kind needs, and no plot has two buildings.
- An order is accepted just when the ship hasn't arrived and the order is possible. A refused one
  changes nothing. An accepted one builds or takes down just what it says, on that plot and in that
  year, and a building takes its beams from the top of the pile. Neither a move nor moving in touches
  a beam.
- No order loses or rewrites any of a beam's history. Building adds one entry to each beam that it
  uses, and taking down or a passing year adds none. Every building that ever stood is remembered by
  as many beams as it took.

**Walks**
- Given the lanes that are standing, the time for a walk is that of a real path, at 2 minutes a plot
  by lane and 6 otherwise. No path is quicker, whichever way round it goes, and the walk back takes
  as long.

**Homes**
- When the year turns, each living family without a home, in the order that they paired off, takes
  the best of the vacant homes that are left, and goes on waiting only if there are none. "Best" is
  all of rule 3: whose parents count, the sum of both walks, and the ties.
- A living family keeps its home unless the player takes that home down, or it's one of the two in a
  move. A family that has ended gives its home up, and a waiting family only gets one when the year
  turns, or by Move in now.
- Nobody lives anywhere but a standing home, and no home has two families.

**Moving in now**
- Before the arrival, it's accepted just when the family is waiting and a home is forecast for
  their card. A refusal changes nothing.
- Each waiting family up to that one, in the order that they paired off, takes the best home that's
  vacant just then. None of them is left waiting, and nobody else takes a home.
- Everyone gets, or is still forecast, the home that was on their card. No housed family is moved,
  the year stays as it is, and nobody's last move or loss of a home changes.
- A family in an old save may move in out of turn. It takes a home that nobody lived in, and that
  wasn't forecast for anyone else.
- That the card names those who would move in too is only tested.

**Moving house**
- Before the arrival, a move is accepted just when none of the four reasons above applies, and is
  otherwise refused for the first that does. The six years run from a family's last move or loss of
  its home, and from nothing else.
- A move changes the places of those on its two plots, and of nobody else. It leaves nobody homeless.
  Afterwards, at least one walk to parents that was too long is short enough, and none that was short
  enough is too long. That covers housed families, by this year's ages. A move can still take a
  waiting family's parents too far from the home on their card.
- Move marks just the homes that would be agreed to, and asks only about such a move. Each move that
  Find a move offers would be agreed to, and would mend one of that family's walks.
- What the question says, the names, years and minutes in a refusal, that any moves are offered and
  that they're the three best, and how long an old home is missed, are only tested.

**Advice**
- A numbered site is an open plot. A home that's built there goes to the family that it was numbered
  for, and the number is their combined walk to the parents who are alive now.
- A site is green, and a card's home is said to suit, just when each partner's parents are within 28
  minutes, or 14 if one of them will be 65 or more next year. It's still near enough once the year
  has turned, whoever dies.
- Both promises hold only if nothing else is done before the year turns. Any other building, taking
  down or move can change who gets which home, and how far they walk.
- That any sites are numbered, that they're the ten best, the reason on a card when there are none,
  and which family is advised, are only tested. So are the minutes and color of each single walk, on
  a card or in a preview, and what's called idle.

**People**
- People are born, pair off and die only when the year turns. It's only tested that what you build
  makes no difference to their lives.
- No couple who pair off on the voyage are close kin, as rule 7 lists them. The founding couples are
  only tested, and that none of the founders is paired twice is checked when a voyage begins.

## What's only tested

- Whole voyages under a reckless builder. Each choice of home, and the minutes of the errands in
  every twentieth year, are checked against a separate, plain path finder. The saved log has to
  replay to the same village, and the same people have to live as if nothing had been built.
- Following the advice, in drawn villages where many families are waiting. Each family's sites, or the
  reason for having none, are checked by building a home on every open plot in turn. No walk that a
  card is happy with is too long a year later. Nobody misses what was called idle, by this year's
  ages, though a school may be wanted next year.
- Moving house, against a separate, plain model: every pair of homes in each of 90 years of moving and
  rebuilding, and each family's offers in drawn villages. What a question would show is compared with
  making the move, and then turning the year.
- Moving in now, by pressing any cards in drawn villages, and out of turn as old saves may. Over a
  whole voyage, moving everyone in early, in their order, gives the same village each year as waiting
  does.
- Who is born, pairs off and dies, the wishes, the places at schools and orchards, contentment, the
  chronicle and the stories.
- Each house's names for its families, over whole voyages of moving and rebuilding.
- What a point means, against the pixels that Chromium paints for each kind of building, in both
  views. Zoom and touch are tested on a home's roof.
- That pressing a dialog's button twice does what pressing it once does, for every such button, by
  mouse and on both sizes of phone.
- The page, in Chromium: the tools, Move in now, Move's marks and question, interrupted gestures, the
  keys, undo, saving, saves that can't be loaded, two tabs, small screens, the figures and lists, and
  chosen pixels of the picture.
- The numbers on the canvas: each site's combined walk, the minutes on a route, and the beams that an
  idle building would give. Their text and position are read back as they're written, with the ship
  rolled up, and the sites' numbers on the map too. The sites' and the previewed walks' colors are
  read from their pixels. Two tests look for a number's own pixels, and one checks that the parents'
  signs cover no site's number.

The rest of the picture was only checked by eye. That includes its animation, and whether any other
label covers another.

## The code

| In site/src | |
|-|-|
| rules/ | The game, with no vars or views. All of the claims are here |
| words/ | Names, stories and other sentences, as plain functions |
| scene/ | The camera, and the painting of the canvas. A building's shapes are both painted and pointed at. Text goes through the `Lettering` port |
| The rest | The page's state and views |

The proofs stop at `Voyage.obey`, `Voyage.move_in_now` and the functions that give advice. The claims
take the rule for choosing a home from rules/choosing.stet, and the reasons for refusing a move from
rules/agreeing.stet. Both are written apart from the code that they check.

A save is a seed and a list of orders, which is replayed on loading. So the rules that old orders
follow mustn't change, and tests pin how one whole save, and short ones with moves and with moving in,
play out. A press of Move in now is saved as an order for each family that moved in, and an old save
in which one went out of turn still replays that way. If a save can't be loaded, the page says so and
plays on without it, and keeps its text in the browser's storage, under `voyage.unread`.

The page uses Stet's look, icons, dialogs, toasts, tabs, tooltips and shortcuts, and extra/gestures,
extra/undo and extra/data_table. It leaves extra/zoomable, which pans a picture that has edges, since
a drag here has to turn the ship without end.

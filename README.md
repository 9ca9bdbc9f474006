# Village Around the Sky

A village on the inside of a turning starship, two hundred years from anywhere. The ship has 240
beams and will never have another, so whatever you build comes from something that you take down.
Children grow up, pair off and want to live near their aging parents, and the layout that suited
everyone slowly stops fitting. On arrival, each house tells you what it used to be.

It's a web page written in Stet, and drawn on a 2D canvas. Stet's pages are experimental, and this
one has only been tried in Chromium.

    stet run --watch    # serves it at http://127.0.0.1:8080
    stet prove          # proves the claims
    stet test           # runs the tests, which need Node 22.15 or later and Chromium

## How to play

- **Take down** some of the blue launch gear, and build a **Home**, a **School** or an **Orchard**
  with its beams, or drag out a **Lane**. With Home in hand, the best plots for a waiting couple are
  numbered with their combined walk.
- **Play** lets the years pass. It pauses when you use a tool, or when a new couple has no home near
  their parents. You can undo until the year turns.
- **Look** at anything to see its family's walks, its story and the lives of its beams.
- Drag to turn the ship, scroll or pinch to zoom, and **Unroll** it into a map. Press `?` for the
  families' wishes and the keys.

The voyage is saved in the browser after every change.

## The rules

The brief gives the first four. Where it's silent, the details are this page's choices.

1. **The stock never changes.** Each of the 240 beams is in one building or on the spare pile. None
   is spare at the launch, and the last beams recovered are the first to be used.
2. **Each beam keeps its full history.** Undo is the one way back: it withdraws an order, as though
   it had never been given.
3. **A couple takes the vacant home with the shortest combined walk to their parents.**
   - Families choose when the year turns, in the order that they paired off. One whose home is taken
     down chooses again in the same way. If no home is vacant, they wait.
   - Parents count if one of them is alive and they have a home. A partner who has died has no
     parents to visit.
   - A tie goes to the home that's nearest to the couple's grown children, and then to the oldest.
4. **Walks wrap round the cylinder,** but not through its end walls. Crossing a plot takes 2 minutes
   by lane and 6 otherwise, whatever is built there.
5. A home holds one family, until its last member dies or pairs off.
6. Places at schools and orchards go to the shortest walks first.
7. Who is born, pairs off and dies depends on the voyage's seed, and not on what you build. Close kin
   don't pair off.

## What's proved

These hold for every input, in any call that returns. That the calls do return is only tested.

- There are always exactly 240 beams, each in just one place. A standing building has all the beams
  that its kind needs, and no plot has two buildings.
- Building adds one entry to the history of each beam that it uses, and taking down changes no beam's
  history. Every building that ever stood is remembered by as many beams as it took. A refused order
  or a passing year changes no beam.
- Given the lanes that are standing, the time for a walk is that of a real path, and no path is
  quicker, whichever way round it goes.
- A family is given a vacant home with the shortest combined walk to its parents' homes, and nobody
  is turned out for it. When the choosing is over, no waiting family is left without a home while one
  is vacant. Working out who is waiting and whose parents count, and breaking ties, is only tested.
- Nobody lives anywhere but a standing home, and no home has two families.

## What's only tested

- Whole voyages under a reckless builder, in which each choice of home is checked against a separate,
  plain path finder, and the saved log has to replay to the same village.
- Births, pairings and deaths, the wishes, contentment, the advice and the stories.
- The page, in Chromium: the tools, interrupted gestures, the keys, saving, two tabs, small screens,
  the figures and lists, and chosen pixels of the picture. The rest of the picture, including the
  numbers drawn on it and its animation, was only checked by eye.

## The code

| In site/src | |
|-|-|
| rules/ | The game, with no vars or views. All of the claims are here |
| words/ | Names, stories and other sentences, as plain functions |
| scene/ | The camera, and the painting of the canvas |
| The rest | The page's state and views |

A save is a seed and a list of orders, which is replayed on loading. So a change to the rules changes
how old saves play out, and one that can no longer be replayed gives way to a new voyage.

The page uses Stet's look, icons, dialogs, toasts, tabs, tooltips and shortcuts, and extra/gestures,
extra/undo and extra/data_table. It leaves extra/zoomable, which pans a picture that has edges, since
a drag here has to turn the ship without end.

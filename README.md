# The Statues Moved Again

A flipbook that fills in its own pages. You draw a statue in a few poses. It pairs up your strokes, whatever order or direction you drew them in, and swings each limb through an arc from one pose to the next.

It's a page of HTML and SVG, written in Stet. Stet's pages are experimental, and this one has been tried only in Chromium.

    stet run --watch    # serves it at http://127.0.0.1:8080, and needs Node 22.15 or later
    stet test           # runs the tests, some of them in Chromium
    stet prove          # proves the claims
    stet release        # writes the site to site/dist

## Using it

It opens on a sample. Press **Start your own**, and the guard will tell you what to do next.

1. **Draw** a statue, with one stroke for each limb.
2. **Turn the page**, and draw the next pose over the faint guide. **Trace** copies a stroke from the guide, and **Pose** swings or slides one.
3. **Play** it, or **Sneak past the guard**, when the pages turn only while he blinks. Poke him to make him blink.
4. If a stroke goes the wrong way, press **Fix pairings**, and pick it and its partner, or let it fade.

The label under the frame moves a key drawing to another page, holds its pose, tears it out, or makes a filled-in page into a key drawing. The browser keeps one flipbook, of up to 999 pages. **File** saves and opens copies, and downloads the animation as an SVG that plays by itself.

Draw, Pose, gathering, Erase and tracing one stroke need a mouse, a pen or a finger. Everything else has keys.

### Posing a whole statue

Turn the page and press **Trace it all**, which leaves Pose in your hand.

1. **Gather** the strokes that should move together. Start on bare paper, and draw a loop round them. It closes itself, and takes the strokes that lie wholly inside, in place of any gathered before. Tap a stroke to add it or drop it.
2. **Drag** any of them, and they all slide or swing as that one would have alone. The details drawn on them go too, as a face goes with its head, and together they're *the piece*. Any other stroke still moves by itself.
3. **Turn it round** mirrors the piece left to right, about the line halfway between its leftmost and rightmost points.
4. **Let go** by tapping bare paper, or with Escape. Another tool or page, playback, Undo, Redo and any other change to the book let go too.

Each drag or turning round is one step of Undo. Gathering isn't one, and isn't saved. At the paper's edge the piece slides back or stops short, so that each of its strokes that had ink on the paper still has some.

### Traced strokes remember

A traced stroke is *the same stroke* as the one that it came from, however either is posed later. So is a tracing of a tracing, and a made key's strokes count as traced from the nearer drawing's. A stroke that's drawn afresh remembers nothing.

- The same stroke in two neighboring key drawings is paired with itself, however far it has gone, and ahead of an exact copy. That pair is automatic. Your own choice for either stroke comes first, and **Pair it automatically** brings the pair back.
- When a stroke is paired with itself, automatically or by hand, each end goes to its own end, and it turns the shorter way round. A closed outline turns with its corners in their own order. At about a half turn, each stroke may go either way round.
- If **Turn it round** has left it facing opposite ways in the two drawings, which end goes to which is guessed from its shape, as it is for two different strokes. So a level brim doesn't spin. Turning it round twice, or in both drawings, leaves it facing the same way.
- Tracing skips a stroke that the page already holds, posed or not. Erase it, and you can trace it again.
- The memory is saved with the book. One that was saved before strokes remembered is paired as it was, and remembers what you trace from now on.
- In a book that was saved before strokes remembered their ends, a stroke keeps its ends if its points show that it was only slid or swung since the last drawing that has it. Any other is guessed, as it was. **The limit** is that a straight or nearly straight stroke that was swung can't show this, since it might have been turned round, and nor can a made key's. To mend one, erase it, trace it again and pose it.

### Which stroke hangs from which

On filled-in pages, a stroke either goes its own way or hangs from another and is carried by it. That's a guess from the two drawings, by these rules. Distances are on the paper's grid of 1200 by 800, and whatever moves by less than 20 counts as still.

- **Joints.** Two strokes *touch* if an end of one is within 45 of the same part of the other's ink in both drawings. A stroke hangs only from one that it touches and went along with: it has to end up near where that one would have carried it, give or take a third of the way that it moved. That isn't asked of what sits on a dot. Of several, it takes the one that it slipped on least. So a forearm follows its elbow.
- **A still torso.** A still stroke hangs from nothing. A limb that's swung about one end keeps that end still, though its far end may stretch to stay joined, as at the hip of a planted leg. Limbs that swing from the same part of a still stroke go their own ways, even if their hands meet. Anything else that touches a still stroke, as a head does, goes its own way unless another carried it almost exactly, as a neck would.
- **A step.** Moving strokes that touch make a figure. If no end of it stays put, it goes by its torso, which is its thickest stroke, if that was only slid. Otherwise it goes by its legs, which are its lowest strokes, if one of those was only slid. Whatever was slid just as far goes straight along, and the rest hangs from that. A stroke that turns by under 15 degrees counts as only slid, and a dot never does.
- **An outline.** A stroke counts as touching an outline if both its ends are inside that, and it went with it. An outline is one stroke whose ends are no farther apart than a quarter of its length. The gap between them turns with it, so a U doesn't pinch when it's only swung.

They stop here:

- A head that's slid just as a swinging arm beside it would have carried it is taken to be carried, and goes on a slight arc.
- If both hands are joined in both drawings, a forearm may follow the other hand and not its own elbow. An elbow may also part a little if its hand stays put beside the shoulder.
- If a step and a bow bring a hand or the neck back to within 6 of where it was, or a whole stroke to within 20, that stays put and the statue swings about it.
- If the torso and both legs turn, the point of the torso that moves least goes straight. That's the hip when it bows the way that it steps. When it bows the other way, the feet may dip.
- An outline that's made of several strokes, or is open wider than that, holds only what touches its ink.

### Holding a pose

**Hold this pose** puts a repeat of the open key drawing 6 pages on, which is about half a second, and opens that page. Press it again to hold the pose longer. Each hold is one step of Undo.

- Every later key drawing goes 6 pages later, as if you'd moved each one. The open drawing and earlier ones stay where they are.
- The repeat is an ordinary key drawing, whose strokes count as traced from the original's and are paired with them automatically. So every page from the one to the other shows that drawing, solid and still, until you change either.
- The next move is the same as it was. Whatever you'd chosen by hand between the held drawing and the next, "Let it fade" included, now counts as made by hand between the repeat and the next.
- If any drawing would land past page 999, the repeat included, nothing changes, and a message says "There's no room to hold this pose."

### Making a key drawing, and tearing one out

Each is one step of Undo.

**Make it a key drawing** follows the nearer key drawing, which is the later one on a page that's exactly halfway.

- Each paired stroke keeps the shape and place that it has on the page, and takes its brush and material from the nearer drawing. The strokes are piled as the page showed them.
- Each stroke faces the way that the nearer drawing's does, and between those two, each end keeps to the course that it was on.
- The nearer drawing's fading strokes are kept, exactly as drawn and fully solid. The farther drawing's are left out. One that's kept stands still between the new key and its own drawing. That's an automatic pair, like a traced stroke's.
- Every pair, automatic or not, runs on through the new key to the same partner, and both halves count as made by hand.
- A stroke that was told to fade still does, between the new key and the farther drawing. Other unpaired strokes are matched automatically.

**Tear out** passes a drawing's choices to its twin. Two neighboring key drawings are *twins* if every stroke of each is the same stroke in the other, unchanged and paired with itself, as a held pose and its repeat are. When you tear out either, every choice made by hand between it and its other neighbor, "Let it fade" included, passes to the twin that's left. Each replaces any choice that was waiting there for either of its strokes. There are two limits:

- Other waiting choices count again, even one that you've since handed back. So if you pair two strokes, hold the pose, press "Pair it automatically" after the repeat and then tear that out, your pair is back.
- A drawing that has no twin passes nothing on, and one posed, added or erased stroke is enough for that. Its choices go with it, apart from the routes below, and those that were waiting count again.

Tearing out a drawing that has no twin joins up a route that was chosen by hand. If a stroke of that drawing is paired by hand with both the key before and the key after, its two partners become a pair made by hand. If either already has a choice made by hand between those two drawings, "Let it fade" included, that choice stands instead. Nothing else is joined up. So if you make a key and then tear it out, the pairs that ran through it stay made by hand.

## Its rules

Most rules are partly proved and partly only tested. These are only tested for all of them:

- That the buttons, the pointer and the dialog hand the right strokes to the proved code, in site/src/rules, and that the screen and a download draw its answers rightly. Some of that is compared with a plain model in site/src/state/workbench.tests.
- Where a moving stroke is on a filled-in page, and its shape there: the arcs, and which stroke hangs from which. Generated statues are compared with plain geometry in site/src/rules/figures.tests.
- Undo, saving, files, and bringing an older version's book up to date.
- That nothing panics or hangs.

| Rule | Proved | Only tested |
|-|-|-|
| Key drawings appear exactly as drawn, on their own page numbers. | A key page shows its own strokes, unchanged, in order and fully solid. A stroke keeps each point as it's drawn. No tool alters a stroke that it hasn't taken hold of. Changing, moving, making or tearing out one key leaves the others as they were, on their pages. A download has one frame for each page, from the first key to the last. | Turning the pointer's path into points on a grid of 1200 by 800, which strokes a tool takes hold of, and a download's timing. |
| Each stroke has at most one partner in the next drawing. | No stroke splits, and no two merge. Every stroke is either paired or fading. A filled-in page shows each pair or fading stroke once, and nothing else. | That a pair does travel from the one stroke to the other. |
| Strokes without a close match fade. | Two strokes are paired only by hand, or as the same stroke, or as exact copies, or if they score as a close match. A stroke and its exact copy are always paired, unless your own choice, a tracing or another copy has taken one of them. On a filled-in page, pairs are solid, paired copies stand still, and strokes with no partner are partly faded. | The score, what counts as close, and that close matches are found at all. That a stroke fades gradually, the right way and in its place. |
| A pairing made by hand is never overruled. That includes "Let it fade". | It's used whenever its two drawings are neighbors and its strokes are there. It's kept when you draw, pair other strokes, move keys or tear out other keys, unless it was waiting and a twin's choice replaces it. It runs on through a page that's made a key, and the move after a hold keeps it. **It isn't promised once you tear out either of its drawings,** except as the rows on tearing out say. | That a new drawing inherits no pairings from one that was torn out. |
| The same stroke in two neighboring key drawings is always paired with itself, unless either has a choice made by hand. | It's always paired so. A tracing, or a made key's stroke, stays the same stroke as its source, however you pose it or rearrange the book. A stroke that's drawn afresh is the same as no other, and no drawing has the same stroke twice. | Which strokes tracing skips, and that the pair isn't shown as made by hand. |
| A stroke that's traced, and then only slid or swung, never trades ends on the way to its next key drawing. | The book records which end is which, and which way the stroke faces. Tracing copies that record, and no drag changes it. Turning round changes it for the piece alone. If the two drawings' records agree, the move is planned with each end going to its own end. Between a made key and the nearer drawing, the records match the ends up as before. | That the pages follow those records and that plan, the shorter way round and with an outline's corners in order. That posing a stroke by itself doesn't swap its ends. That other pairs move as if drawn afresh. |
| A piece moves as one when you pose it. | Dragging any of its strokes takes all of its points by one and the same move. Sliding and turning round keep its shape exactly. No other stroke moves, and brushes, materials and the pile's order stay. Each stroke that had ink on the paper still has some. A tap moves nothing. **This is about the key drawing.** On filled-in pages, a swung piece can come apart. | That a swing keeps its shape, apart from rounding. That it goes where it's dragged, or is mirrored at all, and how far it slides back. Telling what's inside a loop, what's a detail, what's a tap and what's on the paper. When gathering ends. |
| Just after a hold, every page from the held drawing to its repeat shows that drawing, solid and still. | The repeat is a tracing of the whole drawing, with no pair made by hand between the two. Each page between shows every stroke exactly as drawn, fully solid, and nothing else. | That the pages between pile the strokes in the same order. The whole rule, for a drawing that was saved before strokes remembered. |
| A hold never loses or alters a key drawing, or changes their order. | Later drawings go just 6 pages on and the rest stay, all unchanged and with their pairings. The only new key is the repeat. The next move keeps its length. A hold is refused just when a drawing would land past page 999, and then nothing changes. | That the other filled-in pages look just as they did. |
| Making a key never sends a paired stroke to another partner, and never loses a stroke that was more than half solid. | Every pair runs through the new key to the partner that it had. The key has just the nearer drawing's strokes, in the same order, brushes and materials. Whatever was more than half solid is there, in the shape that the page showed, rounded to the grid. | That each shape goes with its own ink and its own pair, and is piled as the page showed. That a fading stroke is kept on the halfway page, and that one which is kept stands still. That nothing else becomes a choice made by hand. |
| Tearing out a twin never loses or overrules a choice made by hand between it and its other neighbor. | Each such choice then holds between the new neighbors, for the same strokes. It replaces just the waiting choices that share a stroke with it. | That the drawings which count as twins are just those whose pages pair every stroke with itself. |
| Tearing out any other drawing joins up the routes chosen by hand through it. | If a stroke was paired by hand on both sides, its two partners become a pair, unless either already has a choice made by hand. The new neighbors keep their own choices, and gain nothing else. Twin or not, no other drawings' pairings change. | What the other order gains, where a first-version book has a pairing for each order of two drawings. |
| A limb that's swung about one end, on a torso that stands still, keeps that end still on every page between, whatever else moves. | Nothing. | All of it, on generated limbs among other moving strokes. |
| A tap erases or traces one stroke at most. | A tap stays one until it strays past the wobble that it was given. A tap with Erase removes just the stroke where it landed, and one with Trace adds nothing but that stroke. | That a press starts as a tap, which stroke is at a spot, how many pixels the wobble is, that Trace does add the stroke, and what a drag takes. |
| Guarded playback advances only while the guard blinks. | Once it has started, a page turns only while his eyes are shut, and then it does turn when its time is up. No page is skipped. He blinks when he's poked, or when his stare's time is up. | How long a page, a blink and a stare really last. |

The compiler also checks that pairings are made or handed back only in the dialog, or by making, holding or tearing out a key. Undo, opening a copy and another tab replace the whole book.

A book is checked each time that it's read. It's refused if a stroke has two partners, if a drawing has the same stroke twice, or if two strokes or two drawings could get one id. A copy is also refused if it has run out of ids, or pairs something that's yet to be drawn.

Filled-in pages have these limits too:

- Matching strokes that weren't traced is a good guess and no more. Two legs that trade places can fool it.
- A brim cuts across a dot. A dot has no direction, so what sits on one takes a short cut round it: halfway through a quarter turn, a brim is about 15 lower on a round head, and near a half turn it crosses the head.
- A statue may come apart in an exact half turn, since each stroke may go either way round. Put a key drawing partway.
- A zigzag that's drawn again with another number of peaks may be paired, and tie itself in knots on the way. "Let it fade" is the way out.
- A U may pinch if it's drawn again in another shape as it turns.

Where the brief was silent:

- A pairing is between two particular drawings, whichever comes first. When you move a third between them, it waits, and no route through the third is guessed.
- A hold copies the choices made by hand for the next move to the repeat, since that move would otherwise be guessed again and overrule them. The original keeps its own, which wait. Choices that were already waiting aren't copied. A hold leaves the same tool in your hand, and a key drawing with no strokes can be held too.
- A drawing that has a twin on each side passes its choices to both. Strokes count as unchanged if they have the same points, brush and material, wherever they are in the pile.
- The first version could save a separate pairing for each order of two drawings. Both count. Where they disagree about a stroke, each holds in its own order until you next change those drawings' pairings. Tearing out a drawing between them keeps both: a route is joined if its ends are free in the order that the two are in, and the other order takes it up if they're free there too. A twin's choice counts in both. That's only tested, and the proof about moving keys past each other leaves those books out.
- A press is a tap until it has strayed 10 pixels of the screen with a finger or a pen, or 5 with a mouse. After that it's a drag, even if it comes back, which is how to nudge a stroke by less. A tap with Erase or Trace takes only the stroke that it landed on. A drag takes everything along its whole path, from where it was pressed.
- Opening a dialog, choosing Pose again and pressing the open page's own picture don't let go of what's gathered. Escape or another tool drops a drag with Pose that's under way.
- If turning round would move no point, as with one upright stick, it does nothing, and the stroke faces as it did. In a piece that does change, every stroke counts as turned round.
- A stroke outside the piece takes its own details with it as ever, even one that's gathered.
- The pairs that run through a made key still count as made by hand, though its strokes remember too.
- Tracing also skips a stroke if the page has an exact copy of it, as an old book may, unless that copy is known to be another of the guide's strokes. The copy doesn't start to remember.
- Your own later choice for a stroke replaces your earlier one. Erasing a stroke frees its partner, even for a route that's joined up later.
- Starting guarded playback from the last page may rewind with the guard's eyes open, since the show hasn't begun.
- The flipbook outlasts a crash of the browser. If it can't be saved, the page says so, and asks before you leave. Undo goes back 100 steps, and lasts until you reload, or another tab changes the book.
- A book that an earlier version kept in the storage area `:local` is moved to `:unsent` when the page opens. That version can't see it there, so save a copy before rolling back. A version from before strokes remembered opens today's books, and forgets what was traced when it saves. One from before they remembered their ends forgets just those.
- The guide lies under a drawing and the guard's torchlight over it. Neither is part of it, or of a download.

## The code

- site/src/rules has no vars or views. `likeness`, `assignment` and `matching` propose pairs, and `pairing` settles them. `bearing` says which of a stroke's ends is which, and `recovery` works that out for an old book. `swing` moves one stroke, `joint`, `support` and `stride` say what it may hang from, `rig` keeps strokes joined, and `motion` and `pages` say what each page shows. `hold` repeats a key drawing. `lasso` gathers strokes, `grip` and `piece` pose them, and `sight` keeps them on the paper.
- site/src/state has the vars and what changes them.
- site/src/views has the markup, with a style sheet beside each view.

It uses Stet's look, icons, dialog, tabs, menus, toasts, tooltips, shortcuts and extra/undo. It leaves out extra/sortable, since key drawings have page numbers and not just an order, and extra/zoomable, since a drag on the paper has to draw and not pan.

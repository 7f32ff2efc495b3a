# The Statues Moved Again

This is a flipbook that fills in its own pages, for someone who has never animated before. You draw a statue in a few poses, which are the *key drawings*. It pairs up your strokes, whatever order or direction you drew them in, and swings each limb through an arc from one pose to the next.

It's a page of HTML and SVG, written in Stet. Stet's pages are experimental, and this one has been tried only in Chromium.

## Running it

    stet run --watch    # serves it at http://127.0.0.1:8080, and needs Node 22.15 or later
    stet test           # runs the tests, some of them in Chromium
    stet prove          # proves the claims
    stet release        # writes the site to site/dist

## A first animation

The page opens on a sample. These steps replace it with an arm that rises.

1. Press **Start your own**.
2. Draw a short, level line to the right from the middle of the paper. That's the arm, and it starts at its shoulder.
3. Press **Turn the page**. Page 13 opens, and shows the arm as a faint guide.
4. Draw the arm again, just as long, but straight up from the same shoulder.
5. Drag the slider to page 7. The arm is halfway up, at its full length, and its shoulder hasn't moved.
6. Press **Play** to watch it rise.

For a whole statue, draw one stroke for each limb, and the guard will tell you what to do next.

## What's proved, and what's only tested

These are proved for every input, as far as each says. [The rules](#the-rules) explain their words.

- **Key drawings appear exactly as drawn, on their own page numbers.** A stroke keeps each point as it's drawn, and no tool alters a stroke that it hasn't taken. Changing, moving, making or tearing out one key leaves the others alone. A download has one frame for each page, from the first key to the last.
- **Each stroke has at most one partner, or else fades.** Pairs are made only in the ways under [Pairing](#pairing), and in that order. A filled-in page shows each pair once and solid, each fading stroke partly faded, and nothing else. Paired exact copies don't move. Scoring and finding close matches, and the course of a fade, are only tested.
- **A choice made by hand is never overruled.** It's used whenever its drawings are neighbors and its strokes are there. It outlasts drawing, choices for other strokes, and moving, making and holding keys. Tearing out changes choices just as [its rules](#tearing-out) say. It's only tested that twins' pages pair each stroke with itself, that a new drawing inherits no torn-out one's choices, and what a first-version book does in its other order.
- **A traced stroke stays the same stroke,** however you pose it or rearrange the book, and no drawing has it twice. One that's drawn afresh is the same as no other. If a stroke was only slid or swung, and is paired with itself, its move is planned with each end going to its own end. Which strokes tracing skips, that posing a lone stroke doesn't swap its ends, and that the pages follow the plan are only tested.
- **A tap erases or traces no stroke but the one that it landed on,** and poses nothing. Finding that stroke, starting a press as a tap, and what a drag takes are only tested.
- **A piece moves as one in its key drawing.** No other stroke moves, the ink and the pile's order stay, and none of its strokes is lost off the paper. Sliding and turning round keep its shape exactly. A swing's shape, where the piece lands, gathering it, and telling what's on the paper are only tested.
- **Just after a hold, every page up to the repeat shows the held drawing, exactly as drawn and solid.** The other drawings are unchanged and land where they should, and a hold is refused just when there's no room. The pile's order on those pages, how the other pages look, and holding an old book's drawing are only tested.
- **Making a key sends no paired stroke to another partner, and loses none that was more than half solid.** The key has the nearer drawing's strokes, order and ink, and the page's shapes, rounded to the grid. It's only tested that each shape goes with its own ink and pair and is piled as shown, that fading strokes are kept halfway and then don't move, and that nothing else becomes a choice.
- **Once guarded playback has started, a page turns only while the guard blinks,** and then it does when its time is up. No page is skipped. He blinks when he's poked, or when his stare's time is up. How long those times really are is only tested.

The compiler also checks that choices are made or handed back only in the dialog, or by making, holding or tearing out a key. Undo, opening a copy and another tab replace the whole book.

Every other rule is only tested, or only partly proved. In particular, these are only tested.

- The arcs and the joint rules put each moving stroke in the right place and shape. Generated statues are compared with plain geometry.
- The buttons, the pointer and the dialog give the proved code the right points and strokes, and the screen and a download draw and time its answers rightly.
- Undo, saving, files and old books work, and nothing panics or hangs.

## The rules

Distances are on the paper's grid of 1200 by 800.

### The book

A book has up to 999 pages. The label under the frame moves a key drawing to another page, holds its pose, tears it out, or makes a filled-in page into a key drawing.

Each hold, made key, tearing out, drag and turning round is one step of Undo. Undo goes back 100 steps, and lasts until you reload or another tab changes the book.

Draw, Pose, gathering, Erase and tracing one stroke need a mouse, a pen or a finger. Everything else has keys.

### Taps and drags

A press is a *tap* until it has strayed 10 pixels of the screen with a finger or a pen, or 5 with a mouse. After that it's a drag, even if it comes back, which is how to nudge a stroke by less. A drag with Erase or Trace takes everything along its whole path, from where it was pressed.

### Tracing

**Trace** copies a stroke from the guide. **Trace it all** copies every one, and leaves Pose in your hand.

A traced stroke is *the same stroke* as the one that it came from, however either is posed later, and so is a tracing of a tracing. The book remembers this when it's saved.

Tracing skips a stroke that the page already has, posed or not, until you erase it. It also skips one that the page has an exact copy of, unless that copy is known to be another of the guide's strokes. The copy doesn't start to remember.

### Posing

**Pose** swings a stroke that's dragged by an end, and slides one that's dragged by its middle. The *details* that are drawn on it go too, as a face goes with its head. You can also move several strokes together.

1. **Gather** them by drawing a loop round them, starting on bare paper. The loop closes itself, and takes the strokes that lie wholly inside, in place of any gathered before. Tap a stroke to add it or drop it. The gathered strokes and their details are *the piece*. Gathering isn't saved, and is no step of Undo.
2. **Drag** any stroke of the piece, and they all slide or swing as that one would have alone. Any other stroke moves by itself, with its own details, even one that's gathered.
3. **Turn it round** mirrors the piece left to right, about the line halfway between its leftmost and rightmost points. Every stroke of it then faces the other way. If no point would move, as with one upright stick, it does nothing at all.
4. **Let go** by tapping bare paper, or with Escape. Another tool or page, playback, Undo, Redo and any other change to the book let go too. Opening a dialog, choosing Pose again and pressing the open page's own picture don't.

Escape or another tool drops a drag with Pose that's under way.

At the paper's edge, a piece slides back or stops short, so that each of its strokes that had ink on the paper keeps some there. A lone stroke keeps its own ink on the paper, but its details may go off.

### Pairing

Strokes are paired with those of the next key drawing in this order. Each step takes only the strokes that are left.

1. Your *choices* come first. In **Fix pairings**, pick a stroke by hand, and then its partner or **Let it fade**. **Pair it automatically** hands the stroke back.
2. The same stroke is paired with itself, however far it has gone. This and the pairs below are automatic.
3. A stroke is paired with its exact copy.
4. Strokes that are a close match in shape and position are paired.
5. The rest fade.

Your later choice for a stroke replaces your earlier one, and erasing a stroke frees its partner. A choice is between two particular drawings, whichever comes first. When you move a third between them, the choice *waits* until they're neighbors again, and no route through the third is guessed.

A close match is a good guess and no more. Two legs that trade places can fool it. A zigzag that's drawn again with another number of peaks may be paired, and tie itself in knots on the way, unless you let it fade.

### Filled-in pages

When a stroke is paired with itself, automatically or by hand, each end goes to its own end, and it turns the shorter way round. A closed stroke turns with its corners in their own order. For two different strokes, which end goes to which is guessed from their shapes. It's guessed too if a stroke faces opposite ways in the two drawings, so that a level brim doesn't spin. Turning it round twice, or in both drawings, leaves it facing the same way.

A stroke either goes its own way, or hangs from another and is carried by it. That's a guess from the two drawings, by four *joint rules*. In them, whatever moves by less than 20 counts as *still*.

- **Joints.** Two strokes *touch* if an end of one is within 45 of the same part of the other's ink in both drawings. A stroke hangs only from one that it touches and went along with: it has to end up near where that one would have carried it, give or take a third of the way that it moved. That isn't asked of what sits on a dot. Of several, it takes the one that it slipped on least. So a forearm follows its elbow.
- **A still torso.** A still stroke hangs from nothing. A limb that's swung about one end on a still torso keeps that end in place, whatever else moves, though its far end may stretch to stay joined, as at the hip of a planted leg. Limbs that swing from the same part of a still stroke go their own ways, even if their hands meet. Anything else that touches a still stroke, as a head does, goes its own way unless another carried it almost exactly, as a neck would.
- **A step.** Moving strokes that touch make a figure. If no end of it stays put, it goes by its torso, which is its thickest stroke, if that was only slid. Otherwise it goes by its legs, which are its lowest strokes, if one of those was only slid. Whatever was slid just as far goes straight along, and the rest hangs from that. A stroke that turns by under 15 degrees counts as only slid, and a dot never does.
- **An outline.** An *outline* is one stroke whose ends are less than a quarter of its length apart. A stroke counts as touching an outline if both its ends are inside that, and it went with it. The gap between an outline's ends turns with it, so a U doesn't pinch when it's only swung.

Even a piece that was swung as one can come apart on a filled-in page. These are the known limits.

- At about a half turn, each stroke may go either way round, so a statue may come apart. Put a key drawing partway.
- A dot has no direction, so what sits on one takes a short cut round it. Halfway through a quarter turn, a brim is about 15 lower on a round head, and near a half turn it crosses the head.
- A head that's slid just as a swinging arm beside it would have carried it is taken to be carried, and goes on a slight arc.
- If both hands are joined in both drawings, a forearm may follow the other hand and not its own elbow. An elbow may also part a little if its hand stays put beside the shoulder.
- If a step and a bow bring a hand or the neck back to within 6 of where it was, or a whole stroke to within 20, that stays put and the statue swings about it.
- If the torso and both legs turn, the point of the torso that moves least goes straight. That's the hip when it bows the way that it steps. When it bows the other way, the feet may dip.
- A shape that's made of several strokes, or is too open to be an outline, carries only what touches its ink.
- A U may pinch if it's drawn again in another shape as it turns.

### Holding a pose

**Hold this pose** puts a *repeat* of the open key drawing 6 pages on, which is about half a second, and opens that page with the same tool in your hand. Press it again to hold the pose longer. A key drawing with no strokes can be held too.

- Every later key drawing goes 6 pages later, as if you'd moved each one. If any drawing would land past page 999, the repeat included, nothing changes, and a message says "There's no room to hold this pose."
- The repeat is an ordinary key drawing, whose strokes count as traced from the original's and are paired with them automatically.
- The next move looks the same, since your choices for it are copied to the repeat. The original keeps its own, which wait. Choices that were already waiting aren't copied.

### Making a key drawing

**Make it a key drawing** follows the nearer key drawing, which is the later one on a page that's exactly halfway. The new key's strokes count as traced from that drawing's, and are piled as the page showed them.

- Each paired stroke keeps the shape and place that it has on the page. It takes its brush, its material and the way that it faces from the nearer drawing, and between those two, each end keeps to the course that it was on.
- Every pair, automatic or not, runs on through the new key to the same partner, and both halves count as made by hand.
- The nearer drawing's fading strokes are kept, exactly as drawn and fully solid, and each is paired with itself automatically, so it doesn't move. The farther drawing's are left out.
- Between the new key and the farther drawing, a stroke that was told to fade still does. Other unpaired strokes are matched automatically.

### Tearing out

**Tear out** removes a key drawing. Its choices go with it, and those that were waiting between its neighbors count again, with two exceptions.

- **A twin inherits.** Two neighboring key drawings are *twins* if every stroke of each is the same stroke in the other and is paired with itself, with the same points, brush and material, wherever it is in the pile. A held pose and its repeat are twins, until you pose, add or erase a stroke. When you tear out either, its choices with its other neighbor pass to the twin that's left, fades included. Each replaces any choice that was waiting there for either of its strokes. A drawing that has a twin on each side passes its choices to both.
- **Without a twin, a route is joined up.** If a stroke of the torn-out drawing is paired by hand with both neighbors, its two partners become a pair made by hand. But if either already has a waiting choice whose strokes are there, that stands instead. So if you make a key and then tear it out, the pairs that ran through it stay made by hand.

A waiting choice counts again even if you've handed back its copy. So if you pair two strokes, hold the pose, press **Pair it automatically** after the repeat and then tear that out, your pair is back.

### Playing

**Play** turns the pages steadily, and **Sneak past the guard** is guarded playback. Starting that from the last page may rewind with his eyes open, since the show hasn't begun.

The guide lies under a drawing and the guard's torchlight over it. Neither is part of it, or of a download.

### Saving

The browser keeps one flipbook, which outlasts a crash. If it can't be saved, the page says so, and asks before you leave. **File** saves and opens copies, and downloads the animation as an SVG that plays by itself.

A book is checked each time that it's read. It's refused if a stroke has two partners, if a drawing has the same stroke twice, or if two strokes or two drawings could get one id. A copy is also refused if it has run out of ids, or pairs something that's yet to be drawn.

No step takes over about 2 seconds with 999 key drawings, or with 300 strokes in a drawing, but pairing two drawings of 800 moving strokes takes about 9. The browser stops keeping a book at about 5 MB, though a copy still saves and opens.

### Old books

Every earlier version's books open.

- The first version could save a separate pairing for each order of two drawings, and both count. Where they disagree about a stroke, each applies in its own order until you next change those drawings' pairings. Tearing out a drawing between them keeps both. A route is then joined if its ends are free in the order that the two are in, and the other order takes it up if they're free there too. A twin's choice counts in both.
- In a book from before strokes remembered, no two strokes are the same stroke, but it remembers what you trace from now on.
- In a book from before they remembered their ends, a stroke keeps its ends if its points show that it was only slid or swung since the last drawing that has it. Any other's are guessed. A straight or nearly straight stroke that was swung can't show this, since it might have been turned round, and nor can a made key's. To mend one, erase it, trace it again and pose it.
- A book that an earlier version kept in the storage area `:local` is moved to `:unsent` when the page opens. That version can't see it there, so save a copy before rolling back.
- A version from before strokes remembered opens today's books, and forgets what was traced when it saves. One from before they remembered their ends forgets just those.

## The code

site/src/state has the vars and what changes them. site/src/views has the markup, with a style sheet beside each view. site/src/rules has neither vars nor views, and these are its files.

| Subject | Files |
|-|-|
| Drawings | `vector`, `stroke` and `drawing` are what's drawn, and `sample` is the first book. |
| The book | `book` has the key drawings and the choices. `new_key`, `hold` and `tearing` are the larger changes to it. `loading` reads it and brings it up to date, and `recovery` works out an old book's ends. |
| The tools | `gesture` is one press, and `lasso` gathers. `grip` drags a lone stroke or a piece, `piece` moves a piece as one, and `sight` keeps ink on the paper. |
| Pairing | `profile` sums up a stroke. `likeness`, `assignment` and `matching` propose pairs, and `pairing` settles them. `bearing` says which end is which. |
| The joint rules | "Joints" is `joint`, "A still torso" is `torso`, "A step" is `stride`, and "An outline" is `outline`. `support` weighs them, and `rig` hangs the strokes from each other. |
| The pages | `swing` moves one stroke, and `motion` moves them all. `mark` is a stroke as it's shown, `pages` says what each page shows, `playback` turns the pages, and `film` is the download. |

Most tests are beside the file that they check. Page tests that go across several views are at the top of site/src, and `rules/figures.tests` checks the joint rules. `state/workbench.tests` compares the page with a plain model. The shared helpers are in `visitor.tests` for page tests, `rules/animator.tests` for books and `rules/sketches.tests` for strokes.

It uses Stet's look, icons, dialog, tabs, menus, toasts, tooltips, shortcuts and extra/undo. It leaves out extra/sortable, since key drawings have page numbers and not just an order, and extra/zoomable, since a drag on the paper has to draw and not pan.

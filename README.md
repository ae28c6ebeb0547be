# One More Table Leaf

This is a game in a web page. You carry the front of a dining table through a crooked house, and Uncle Otto carries the back. Each time you set it down, the doorbell brings two more relatives, one more leaf, and a better idea about where to eat. When dinner is finally served, you get a picture of the table's swept path and of every scuff that it left.

## Starting it

The game is written in Stet, whose pages are experimental, and it has only been tried in Chromium. With Stet and node installed, run this in the project's folder, and it serves the page at http://127.0.0.1:8080.

    stet run --watch

## Playing an evening

A house's number, from 1 to 999, gives everyone the same evening for the same steering. So you can follow this one exactly.

1. Open http://127.0.0.1:8080/?house=832. You're in red, and Grandma asks for the dining room, which is lit up. The score says "Par 1", because her own way there leaves one scuff.
2. Hold the right arrow key. Otto follows you, and the table goes down by itself once it's in the room. You've left no scuff, so the page says "A star! You beat Grandma’s par."
3. Let go, and wait for the doorbell. Aunt Mabel and Gus arrive, the table gains a leaf and two seats, and the family now wants the kitchen.
4. Press "Show me how" to see Grandma's way as purple dots. Then press "Grandma, steer", and she takes the table there for you, though that trip gets no star.
5. Let her steer after each of the next five doorbells too. Dinner is then served, and the picture's caption is "6 leaves · 103 meters walked · 37 scuffs · 1 of 7 stars".
6. Pick a trip in the list to fade the others, or press "Save picture" to keep it as it's shown. "Book of houses" now has this dinner as the house's best.

Then press "Play again", and try for more stars. You can steer with the arrow keys, with W, A, S and D, by holding the mouse button where you want to go, or by dragging a finger from anywhere on the plan. Otto trails behind you, or goes first if you walk toward him, so a long table has to swing wide or back into a closet to line up with a door. If it goes wrong, press "Back up a meter" or "Redo this trip".

## The rules: what's proved, and what's only tested

Each subject below begins with the rule that must always hold, in bold. What's under **Proved** holds for every input, and what's under **Only tested** has only been tried on examples. Every proof rests on two things that are only tested. One is the geometry, which says what's clear, what fits and what meets. The other is the page itself: all that it counts, draws and says, and what each key and button does.

These words have one meaning each, here and in the code. A *push* is one try at going 5 cm in some direction, such as a tap of a key. A *move* is the table's going somewhere, which a push may not bring about. A *step* is a push that the trip records, because it moved the table, left a scuff or was Grandma's. A *way* is a list of pushes that ends in a room.

### Requests and dinner

**A room is requested only after a way has been found to get the current table there.**

**Proved**

- A request never names the hall, a closet or the room just asked for. Whoever follows its way from the trip's start sets the table down in its room.
- A move sets the table down just when it fits that room, with floor for its chairs and for one more leaf, even after the sixth. Dinner is only served in such a place.
- The doorbell rings just when one of the six leaves is left, the longer table is clear, and a way is found to another room. If the first look finds none, the family takes a second, closer one. Otherwise dinner is served.

**Only tested**

- The search finds a first way in all 999 houses, and always the same evening in twelve. It isn't proved, so each way that it proposes goes through a proved check as the page runs.
- Rooms that haven't been tried come first. A dashed line shows the floor that's needed, which is enough for the next leaf, and a leaf leaves the table's middle where it was.
- The second look is limited by work and not by time, so a slow device gets the same evening, only later. After two seconds the page says that the family is still deciding. In houses 1 to 60, with Grandma steering, no pause lasts over ten seconds on an ordinary computer.
- "Play again" and "Another house" are disabled for two seconds after dinner is served, so that one click too many can't lose the picture. A dinner that comes back already served has no such wait.

### Seats

**Each added leaf gives exactly two seats, and every relative gets one.**

**Proved**

- A doorbell adds one leaf, keeps the old seats, and seats the two who came. There are as many guests as seats, and nobody shares a seat, loses one or arrives twice.

### Carrying

**Otto makes the clear move that strains his grip least, and the table never goes into a wall.**

**Proved**

- Otto can go straight along, or shuffle 1, 2.5, 4.5, 7 or 10 cm to either side. He picks a clear one of those with the least strain, and only refuses if none is clear.
- The table and both carriers are always clear of every obstacle. A push goes in one of 32 directions, or else slides in the nearest that has room, up to six to either side. The table only stays put if none of those has room.

**Only tested**

- The sums give the right place for each shuffle, and the right strain, which is how far his end is pulled.
- Every wall and piece of furniture is an obstacle, and a move is 5 cm long, so it can't jump one.
- Steering waits for a new press whenever a trip begins, the table is backed up or the book is closed. Grandma then waits to be asked again.
- The front copies a finger's own moves across the screen, even if the plan shifts under it.

### Scuffs and the picture

**Every place that's met gets a scuff, no bump counts twice, and the closing picture has the swept path and every scuff.** A push meets whatever the table or a carrier would run into by going just that way, whoever steers. A wall that only blocks a slide or a shuffle isn't met.

**Proved**

- Each place that a push meets gets a scuff, or is covered by one from that trip, and no scuff is covered by an earlier one. A push adds no other scuff, removes none, and makes at most one knock and one remark.
- A trip's path is just its start and each move since. A doorbell keeps every trip whole, and the evening's scuffs are those of all its trips.

**Only tested**

- A scuff covers 40 cm on its own side of the wall, so a bump counts once and a scrape leaves a row. A new scuff makes a knock.
- The picture draws those paths, at the table's full width, and those scuffs, and can be saved.

### Backing up and redoing

**Backing up only puts the table where it has stood on this trip, and never adds a scuff.**

**Proved**

- "Back up a meter" returns the table to where it stood 20 moves ago, with the path and scuffs just as they were when it arrived there. Repeating the wiped steps gives the old path and scuffs again.
- A redo, or backing up a trip of 20 moves or fewer, starts the trip again with no path or scuffs.
- Neither changes par, the request, the guests or the earlier trips, or does anything once the table is down.

**Only tested**

- Backing up can be repeated, and costs no star. Repeating the steering gives the old path even if some pushes did nothing.
- Backspace backs up once for each press, except in a dialog. Neither it nor the button works while the trip has no step.

### Par, help and stars

**Par can always be met, and a trip with any of Grandma's steps never has a star.**

**Proved**

- Par is the number of scuffs that the request's way leaves, and it stays fixed for the whole trip. A player who makes just those pushes from the start ends at exactly par, and gains one star.
- Any step of Grandma's makes its trip helped, for as long as that step is left. No other push or backing up does, and a trip that starts again is unhelped.
- There's a star for each finished trip that's unhelped and at or under par, and for no other.

**Only tested**

- From a trip's start, "Grandma, steer" makes just the pushes that set par. A way has at least one push, which the proof of the star needs.
- Being shown the way isn't help, the player's steps aren't taken for hers, and backing up past all of hers ends the help.
- When the table goes down, the page says whether the trip earned a star, or else why not, and gives the help as the reason if both apply. Grandma has one thing to say when she's matched, and another when she's beaten.
- The score's line suggests backing up or redoing while an unhelped trip is over par. Whenever a later trip has no step, it says what the last trip earned.
- At dinner, each trip's row has its par, and its star or that it was helped. The caption counts the stars, but Grandma's verdict goes by the scuffs alone.

### Grandma's memory

**Grandma is never stumped on a way that she has shown on this trip.** The table is on a way when it stands and faces exactly as it would there.

**Proved**

- Her memory has an answer for just the spots on the ways that were put in it, and adding a way loses none. The answer is the rest of the latest way through that spot. From the trip's start, she always gives the way that sets par.

**Only tested**

- Each way that she shows, even for a second time, goes into her memory as the latest. She forgets them all at a redo, a reload or the doorbell.
- Anywhere else she has to search, and takes no second look. She's only "sizing it up" while she's really looking.
- Her dots stay on the floor while you steer, back up or read the book.

### The book of houses

**A house's best dinner in a readable book never gets worse, and no dinner changes another house's.**

**Proved**

- A dinner becomes the best just when it's the house's first or is better, by most stars, then most leaves, then fewest scuffs.
- The book that one tab writes is readable, has that dinner, and loses nothing of a readable book that it had just read. Nothing else is stored but the kept evening.
- The book's list has each of its houses once, in order of number, with its best.

**Only tested**

- Every served dinner counts, with the right figures, even an early, resumed or wholly helped one. An abandoned evening doesn't. Dinner says that it's a new best, even after a reload, or else shows the best.
- The list is under the total of its stars. Nobody steers while it's open, but a doorbell or a dinner that's due still comes.
- Picking a house, or entering a number from 1 to 999, leaves this evening as "Another house" does, and opens that house as its address would. So picking the present house starts it again. Spaces round the number are ignored, and any other entry gets a line that gives the range.
- Tabs share the book. A second after a tab has written a dinner down, it writes it again if another tab wrote over it at the same instant.
- If storage is full, the old book stays, and dinner says that the new best couldn't be written down. Resuming that dinner tries again.
- One impossible entry, such as more stars than trips, makes the whole book unreadable. It says so when it's opened, and the next dinner begins a new one. A dinner that only comes back after a reload leaves it alone, and says that it couldn't be read.

### Reloading and leaving

**A reload never changes a finished trip, its scuffs or anyone's seat, and no kept data puts the table in a wall.** The browser keeps one evening, the one whose table was last set down.

**Proved**

- An evening that's resumed from this version's text has the same trips, scuffs, par, help and seats, and dinner is served just if it was. That relies on no two rooms sharing a name, which is checked whenever an evening begins.
- Whatever the text, a resumed table is clear, has a way to its room and seats everyone, and an unfinished trip starts again. The text, which has a checksum, is trusted for the choice of later rooms and for an early dinner.
- "Another house" never picks the present one.

**Only tested**

- Opening the kept house's address, or one that names no house, resumes it. The address then names its house, and a line says that it was resumed until the table is next set down. Another house's address starts afresh.
- If the table was down, the doorbell or dinner follows, and a served dinner has the same picture. Trips that were finished before the game had stars count as helped.
- Tabs never move each other's tables. If a second tab resumes an evening, it's a separate one as soon as either table is set down.
- "Play again", "Another house" and going to a house from the book forget the evening that they leave, and nothing else.
- From the first doorbell until dinner, the page asks before going to another house. During that time the browser also asks before you reload or leave, but only if this evening isn't the kept one, or its last finished trip couldn't be kept. If storage is full, play goes on.
- If the kept evening is unreadable or breaks the rules, the evening starts afresh. A line says so at each opening until a table is set down, and at any house's address if the text is unreadable. Damage to the evening never costs the book, nor the reverse.

### Windows and connections

**The game can be played in any window of 300 by 240 CSS pixels or more, and a stalled connection never stops an evening or changes it.**

**Only tested**

- In 135 sizes of window, the plan and the closing picture are each at least 260 wide and fit whole, after scrolling if need be. Every button can be reached, by a finger too, and nothing scrolls sideways.
- Searches run in a worker. If its script fails or hasn't come in four seconds, the page does the same search itself, and is held up meanwhile. It doesn't wait for the script again, but uses it once it has come. A slow search is never cut short.

The floor plans are only tested too. Refused storage is treated as full, but that was only tried by hand. Nothing checks that the browser sounds the notes that it's sent, or how the decorations look.

## Limits that you may meet

- The second look can miss a way too, so dinner is sometimes early when it needn't be. With Grandma steering, 890 of the 999 houses use all six leaves, and none uses fewer than three.
- Mouse clicks can copy any of Grandma's ways, but the keys can't begin with a diagonal push, since the first key makes a straight one at once.
- In 63 houses, a corner of some furniture is up to 9 cm into a wall. The closing picture doesn't name the closets, though the plan does.
- The book has no checksum, so damage that leaves a possible entry isn't noticed. If two tabs write within a few milliseconds, one dinner is lost if its tab closes in the next second.
- A browser that's killed outright may lose its last minute of saves.

## Working on it

    stet prove --thorough             # proves the claims
    stet test --thorough --scripts    # runs the tests, with Chromium and node, in about 15 minutes
    stet run slow/pauses.stet --js    # times each pause of houses 1 to 60
    stet release                      # writes the site to site/dist

A kept evening holds only the house's number and each trip's room, way, steps and help, with a checksum. A reload plays those steps again, so a change to the houses or to how the table moves would lose or alter it.

The code is in site/src, and each file's tests are beside it.

| Part | Files |
|-|-|
| The evening | `evening` has its claims and its course. Its parts in `evening/` are `pushing`, `backing_up`, `replay`, and `promises` for the proofs about a whole evening. |
| The rules that it uses | `requests` chooses the next room, `route` checks a way, and `trip` is the record of one. `par`, `scuffs`, `walking`, `uncle`, `dining_table` and `family` each have their own subject. |
| The house | `house`, `obstacles` and `geometry` describe it, and `blueprint`, `builder` and `furniture` make it. |
| Looking for a way | `search` and `distances` look, and `background` runs them in a worker. |
| Grandma | `advice` has her answers and her memory, and `grandma` has her state. |
| What's stored | `kept` and `book` have the rules and the text, and `keeper` and `bookkeeper` use the browser's storage. |
| Playing | `game` holds the evening. `steering` reads the keys and the pointer, `pace` times the pushes, `controls` acts on the player's input, and `interruptions` says what stops what. `doorbell`, `dinner` and `leaving` follow a trip. |
| Words and sounds | `words` and `remarks` have the lines, `commentary` has what Otto is saying, and `sounds` plays the notes. |
| The views | They're in `app`, `stage`, `panel`, `meal` and `book_dialog`, with the SVG in `drawing/`. |

Three test files follow a subject through the whole page: stars.tests, backing_up.tests and layout.tests. What tests share is in helpers.tests and page_helpers.tests. A page test has no real worker, so test/worker_script.mjs drives the built site in Chromium while the request for the worker's script goes wrong.

The page uses Stet's look, icons, dialog, tooltips and shortcuts, and extra/data_table for the book. It leaves these parts:

- widgets/shortcuts only has Backspace. It runs a command when a key is pressed, and steering needs to know which keys are held.
- extra/zoomable pans on a drag or an arrow key, and here both of those steer.
- widgets/toasts floats its notices over the corner where the house is, and the news of a resumed evening is just a line under the address.
- extra/data_table isn't used for the list of trips, which is the picture's color key, of seven buttons at most.

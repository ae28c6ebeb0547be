# One More Table Leaf

A game in a web page. You carry the front of a dining table through a crooked house, and Uncle Otto carries the back. Each time you set it down, the doorbell rings: two more relatives, one more leaf, and a better idea about where to eat. When dinner is finally served, you get a picture of the table's swept path and of every scuff, which you can save.

    stet run --watch                  # serves it at http://127.0.0.1:8080
    stet prove --thorough             # proves the claims
    stet test --thorough --scripts    # runs the tests, some of which need Chromium and node
    stet run slow/pauses.stet --js    # times each pause of houses 1 to 60
    stet release                      # writes the site to site/dist

It's written in Stet, whose pages are experimental. It has only been tried in Chromium.

## Playing

- **Steer** by holding the mouse button where you want to go, or with the arrow keys or W, A, S and D. A finger can drag from anywhere on the plan, and the front copies only its own moves across the screen, even if the plan shifts under it. Each trip waits for a new press.
- **The smallest window is 300 by 240** CSS pixels. In any window of that size or more, the plan and the closing picture are each at least 260 wide and fit whole, after scrolling if need be. Every button can be reached, by a finger too, and nothing scrolls sideways.
- **Otto trails behind** when you pull, and goes first when you push. A long table has to swing wide, or back into a closet to line up with a door. The plan names each closet, though the closing picture doesn't.
- **The table goes down** once it's in the requested room with space for its chairs and one more leaf. A dashed line shows how much that is.
- **A scuff** is left wherever the table or a carrier meets a wall or furniture, however many places are met at once, and whoever steers. On one trip, a scuff covers 40 cm on its own side of the wall, so a bump counts once and a scrape leaves a row. A step that leaves several makes one knock. A wall that only blocks a slide gets none until it's steered into.
- **If you're stuck,** Grandma can show you a way, or steer for you. From the start of a trip she always takes the way that sets par. From anywhere else she may have to search, and takes no second look. Redoing a trip wipes that trip's path and scuffs.
- **Grandma remembers every way that she has shown on this trip,** until a redo, a reload or the doorbell. From a spot on any of them she gives the rest of it, or of the latest if there are several. A way that she gives again is then the latest. The table is on a way when it stands and faces exactly as it would there, as it does after backing up onto it.
- **Dinner is served** after the sixth leaf's trip, or sooner if no way is found to take a longer table anywhere else. With Grandma steering, 890 of the 999 houses use all six leaves, and none fewer than three.
- **For two seconds after dinner is served,** "Play again" and "Another house" are disabled, so that one click too many can't lose the picture. Everything else works at once, and a dinner that comes back already served has no such wait.
- **Before an early dinner, the family looks once more,** more closely, and a way that's found then rings the doorbell like any other. This second look may miss a way too. It's limited by the work done and not by time, so a slow device gets the same evening, only later. After two seconds, the page says that the family is still deciding. In houses 1 to 60, with Grandma steering, no pause lasts over ten seconds on an ordinary computer, and the longest that was measured is about five.
- **A stalled connection never stops an evening or changes it.** Each search, for the doorbell or for Grandma, runs in a worker. If the request for the worker's script fails, or isn't answered in four seconds, the page does the same search itself, and is held up meanwhile. It doesn't wait for the script again, but uses it once it has come. A search that's merely slow is never cut short.

A house's number, from 1 to 999, is its seed, so `?house=21` gives everyone the same evening for the same steering. That's why no furniture is moved, though in 63 houses a piece's corner is up to 9 cm into a wall.

## Backing up

- **"Back up a meter" takes back the table's last 20 moves on this trip.** A push that doesn't move it isn't a move. Backspace does the same, once for each press, except in a dialog.
- **The table and both carriers go back to where they stood,** and the path and scuffs since they arrived there are wiped. A scuff from the step that brought them there stays. With 20 moves or fewer, they go back to the trip's start, with no scuffs.
- **It can be repeated.** It's disabled while the trip has no step to take back, and once the table is down, and Backspace then does nothing. A push that only left a scuff is a step to take back.
- **Steering stops, and waits for a new press.** Grandma stops too, and waits to be asked again, but a way that she has shown stays on the floor.
- **It's free.** Par stays the same, and the trip can earn its star like any other.

## Par and stars

- **A trip's par** is the number of scuffs that "Grandma, steer" leaves from that trip's start. It stays fixed throughout the trip, and is shown beside the trip's scuffs and the evening's stars.
- **A trip is helped** once Grandma has taken any step of it. "Show me how" isn't help, and nor is asking her to steer if she never takes a step. A trip that starts again, by a redo or a reload, is unhelped again. So is one that's backed up until none of her steps is left, but while even one is left it gets no star.
- **An unhelped trip that ends at or under par earns a star.** When the table goes down, the page says whether it did, or else why not, and Grandma has one thing to say when she's matched and another when she's beaten. If a trip is both helped and over par, the reason given is the help.
- **The score's line** suggests backing up or redoing while an unhelped trip is over par. Whenever a trip after the first has no step yet, it says what the last trip earned, or why it got no star. That includes after a redo, a reload, or backing up to the start.
- **At dinner,** each trip's row has its par, and its star or that it was helped. The picture's caption counts the stars. Grandma's verdict still goes by the scuffs alone.

## The book of houses

The browser remembers each house's best dinner: its stars, trips, leaves and scuffs.

- **Best means most stars, then most leaves, then fewest scuffs.** A tie changes nothing, and a house's first dinner is a new best.
- **Every served dinner counts,** even an early, resumed or wholly helped one, and an abandoned evening doesn't. Dinner says that it's a new best, or else shows the best. After a reload it's still called a new best, unless it has been beaten since.
- **"Book of houses" lists those houses by number,** under the total of their stars. While it's open nobody steers, but a doorbell or a dinner that's due still comes. Once it's closed, steering waits for a new press, and Grandma waits to be asked again.
- **Pick a house, or enter a number from 1 to 999, to go there.** That leaves this evening as "Another house" does, with the same question, and then opens the house as its address would. So it resumes the kept evening if that's another one in that house, and picking the present house starts it again. Spaces round the number are ignored. Any other entry gets a line that gives the range.
- **Tabs share the book,** and "Play again" and "Another house" never touch it. A browser has no lock on its storage, so a second after a tab has written a dinner down, it writes it again if another tab wrote over it at the same instant.
- **If storage is full or refused,** the old book stays, and dinner says that the new best couldn't be written down. Resuming that dinner tries again.
- **An unreadable book says so when it's opened, and the next dinner begins a new one.** A dinner that only comes back after a reload isn't the next one, and says that the book couldn't be read. An impossible entry, such as more stars than trips, makes the whole book unreadable. The book and the kept evening are stored apart, so damage to one never costs the other.

## The kept evening

The browser keeps one evening: the one whose table was last set down.

- **Opening its house's address, or one that names no house, resumes it.** The address then names its house, and a line says that it was resumed, until the table is next set down.
- **Finished trips come back whole,** with their leaves, guests, par, help and stars, and an unfinished one starts again, as after a redo. If the table was down, the doorbell or dinner follows. A served dinner comes back with the same picture. If an evening was kept before there were stars, its finished trips count as helped.
- **Another house's address starts afresh,** and replaces the kept evening only once its table is set down. Tabs never move each other's tables.
- **"Play again", "Another house" and going to a house from the book forget the evening that they leave,** and no other. If a second tab resumes an evening, it's a separate one as soon as either table is set down. "Another house" asks first, from the first doorbell until dinner.
- **The browser asks before you reload or leave** during that same time, but only if this evening isn't the kept one, or its last finished trip couldn't be kept.
- **If storage is full or refused,** play goes on. If what's kept is unreadable or breaks the game's rules, the evening starts afresh, and a line says so. The line comes at each opening until a table is set down, and at any house's address if the kept text is unreadable.

What's kept is the house's number and each trip's room, way and steering, and whether you steered it alone, with a checksum. A reload plays that steering again by the same rules, so a change to the houses or to how the table moves would lose or alter a kept evening. A browser that's killed outright may lose its last minute of saves.

## Its rules, and what's proved

Two things are only tested, and every rule below rests on them:

- **The geometry:** the gap between two shapes, where they meet, whether a point is in a room, and the floor that the table, its carriers and its chairs take up. It's tested against measurements by hand and point by point. The proofs take "clear", "fit" and "meets" from it.
- **The page round the rules:** that each key and button does what it says, and all that the page counts, draws and says.

**A room is requested only after a way has been found to get the current table there.**

- Proved: each request names one of the house's rooms, and never the hall, a closet or the room just asked for. It comes with a way, which is a list of steps. Whoever takes them from the trip's start, with the table at its present length, sets it down in that room. A redo returns to that start. All of this holds after a second look or a reload too, and the second look's way is only used if the first look finds none.
- The search itself isn't proved, and can miss a way that exists. Each way that it proposes, or that a reload brings back, is checked as the page runs, and that check is proved.
- Only tested: that the search ends and finds a way, for the first request of all 999 houses and for whole evenings in a few. For twelve houses, search.tests checks that the evening stays the same from one version to the next.

**The uncle takes the clear step that strains his grip least.** The strain is how far his end is pulled from where he was holding it.

- Proved: for each step of yours he has eleven choices: to go straight along with it, or to shuffle 1, 2.5, 4.5, 7 or 10 cm to either side. He takes one that's clear, no clear one has less strain, and he only refuses when none is clear.
- Only tested: the sums for where a shuffle leaves the table, and for the strain.

**The table slides along a wall, and never goes into one.**

- Proved: the table and both carriers are always clear of each of the house's obstacles. A step goes in one of 32 directions. If the one that you steer has no room, you take the nearest that has, up to six to either side. The table only stays put if none of those has room.
- Only tested: that every wall and piece of furniture is made an obstacle, and that a step goes 5 cm in its direction, and so can't jump a wall.

**The table goes down once it fits, and dinner is served when no way on is found.** To fit, it needs floor for its chairs and for one more leaf, even after the sixth.

- Proved: a step that moves the table sets it down just when it fits inside the requested room, clear of the walls and the furniture. The meal only begins in such a place. The doorbell rings just when there's a leaf left, the longer table is clear where it stands, and either look finds it a way to another room. Otherwise dinner is served.
- A reload doesn't make those choices again. It trusts the kept text, which has a checksum, for the rooms after the first and for an early dinner.
- Only tested: that the floor which fits is enough for the next leaf, that a leaf leaves the table's middle where it was, and that rooms which haven't been tried come first.

**Each added leaf gives exactly two seats, and every relative gets one.**

- Proved: a leaf keeps the old seats and adds two new ones, and a doorbell adds one leaf and seats the two who came. There are as many guests as seats, and nobody shares a seat, loses one or arrives twice.

**Every place that's met gets a scuff, and no bump counts twice.** A step meets whatever the table or a carrier would run into by going 5 cm the way that you steer. Something that only leaves no room to slide or shuffle aside isn't met until you steer into it.

- Proved: each place that a step meets gets a scuff, or is covered by one from that trip. A step adds no scuff anywhere else, and removes none. No scuff is covered by an earlier one from its trip. A step makes at most one knock and one remark.
- Only tested: which places a scuff covers, and that a new scuff does make a knock.

**The closing picture has the table's swept path and every scuff.**

- Proved: a trip's path is just where it began and each move of the table since. A doorbell keeps every trip whole, and a redo or backing up only wipes from the present one. The evening's scuffs are those of all its trips.
- Only tested: that the picture draws those paths and scuffs, at the table's full width, and can be saved.

**Backing up only puts the table where it has stood on this trip, and never adds a scuff. Repeating the steering gives the same path and scuffs again.**

- Proved: the table goes back to where it stood 20 moves ago, and the trip's path and scuffs are just as they were when it arrived there. With 20 moves or fewer, the trip starts again. Par, the request, the guests and the earlier trips don't change, and nothing does once the table is down. Taking the wiped steps again gives the old path and scuffs.
- Only tested: that the same holds if pushes that did nothing are repeated too, that steering stops, and that a shown way stays.

**Par can always be met.**

- Proved: a trip's par is the number of scuffs that its way leaves, and no step, redo or backing up changes it. A player who takes just the steps of that way, from the trip's start, sets the table down at exactly par and gains one star.
- That doesn't promise that every control can take those steps. Mouse clicks can, but the keys can't begin with a diagonal step, since the first key that's pressed takes a straight one.
- Only tested: that "Grandma, steer" takes just those steps, and that a way has at least one step, which the proof of the star needs.

**Grandma is never stumped at a spot on a way that she should remember.**

- Proved: her memory has an answer for just the spots on the ways that were put in it, and adding a way loses none. The answer is the rest of the latest way through that spot. From the trip's start it's the way that sets par, whether she remembers it or looks afresh.
- Only tested: that the page puts each shown way in her memory with the right spots, asks it before searching, and empties it at the right times.

**A trip with any of Grandma's steps never has a star.**

- Proved: every step that "Grandma, steer" takes makes its trip helped, and no later step or doorbell undoes that. A redo wipes the path along with the help. Backing up never makes a trip helped, and leaves it helped if any step of hers is left. The evening has a star for each finished trip that's unhelped and at or under par, and no other.
- Only tested: that the player's own steps aren't taken for Grandma's, that backing up past all of her steps ends the help even short of the trip's start, and whether a star is called matching her or beating her.

**A house's best in a readable book never gets worse, and no dinner changes another house's.**

- Proved: a dinner becomes the best just when it's the house's first or is better, by stars, leaves and scuffs in that order. When a tab writes a dinner down, the book that it writes can be read, and has that dinner. If the book that it had just read was readable, that house's best is no worse and every other house's is the same. Nothing else is written to storage but the kept evening. The book's list has each of its houses once, in order, with its best.
- Only tested: that a dinner is written down at all and with the right figures, and that a damaged book is refused. The book has no checksum, so damage that leaves a possible entry isn't noticed.
- The proof is about one tab. If two write within a few milliseconds, one dinner can be missing for a second, and is lost if its tab closes in that second.

**A reload never changes a finished trip, its scuffs or anyone's seat, and no kept data puts the table in a wall.**

- Proved: if an evening is resumed from the text that this version of the game wrote for it, each trip has the same start, path, scuffs, par and help. Everyone has the same seat, and dinner is served just if it was. Whatever the text, an evening that's resumed has its table and carriers clear, a way to its room and a seat for everyone, and any unfinished trip is at its start and unhelped.
- Checked whenever an evening begins: that no two rooms of the house have the same name. The proof that a reload keeps par relies on that. A test begins one in every house.
- Only tested: that a good text is resumed at all, that one from before there were stars counts as helped, that a damaged one is refused and the page still opens, when the text is written and forgotten, and when the browser asks.

It's also proved that "Another house" never picks the present one. The floor plans, all that happens between tabs, the wait after dinner, following a finger, and that Grandma is only "sizing it up" while she's really looking are only tested. So is the layout, in 135 sizes of window, and so is going on after a stalled connection, though the compiler checks that only background.stet uses a worker. Storage that's refused, and not just full, was only tried by hand. Tests listen to which notes are sent to the speaker, but nothing checks that the browser sounds them, or how the garden and other decorations look.

## The code

It's all in site/src, with each file's tests beside it. stars.tests follows par and stars through the page, and backing_up.tests, remembering.tests and windows.tests do the same for backing up, Grandma's memory and small windows. A page test has no real worker, so test/worker_script.mjs drives the built site in Chromium while the request for the worker's script goes wrong.

| Part | Files |
|-|-|
| The rules | `evening`, `route`, `uncle`, `walking`, `dining_table`, and `memory` for Grandma's ways |
| What they stand on | `geometry`, `obstacles`, `house`, `trip`, `family` |
| Making a house | `blueprint`, `builder`, `furniture` |
| Looking for a way | `search`, `distances`, and `background` to run it in a worker |
| Keeping an evening | `kept` for its text, `keeper` for the browser's storage |
| The book of houses | `book` for its rules and text, `bookkeeper` for the browser's storage |
| What people say | `words`, `remarks` |
| The page's state | `game`, `steering`, `commentary`, `sounds` |
| Its views | `app`, `stage`, `panel`, `meal`, `book_dialog`, and the SVG in `drawing/` |

The page uses Stet's look, icons, dialog, tooltips and shortcuts, and extra/data_table for the book. It leaves these parts:

- widgets/shortcuts only has Backspace. It runs a command when a key is pressed, and steering needs to know which keys are held.
- extra/zoomable pans on a drag or an arrow key, and here both of those steer.
- widgets/toasts floats its notices over the corner where the house is, and the news of a resumed evening is just a line under the address.
- extra/data_table isn't used for the list of trips, which is the picture's color key, of seven buttons at most.

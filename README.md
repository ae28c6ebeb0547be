# One More Table Leaf

A game in a web page. You carry the front of a dining table through a crooked house, and Uncle Otto carries the back. Each time you set it down, the doorbell rings: two more relatives, one more leaf, and a better idea about where to eat. When dinner is finally served, you get a picture of the table's swept path and of every scuff, which you can save.

    stet run --watch                  # serves it at http://127.0.0.1:8080
    stet prove --thorough             # proves the claims
    stet test --thorough --scripts    # runs the tests, some of which need Chromium
    stet release                      # writes the site to site/dist

It's written in Stet, whose pages are experimental. It has only been tried in Chromium.

## Playing

- **Steer** by holding the mouse button where you want to go, or with the arrow keys or W, A, S and D. A finger can drag from anywhere on the plan.
- **Otto trails behind** when you pull, and goes first when you push. A long table has to swing wide, or back into a closet to line up with a door.
- **The table goes down** once it's in the requested room with space for its chairs, which a dashed line shows.
- **A scuff** is left wherever the table or a carrier meets a wall or furniture, however many places are met at once, and whoever steers. On one trip, a scuff covers 40 cm on its own side of the wall, so a bump counts once and a scrape leaves a row. A step that leaves several makes one knock.
- **If you're stuck,** Grandma can show you a way, or steer for you. Redoing a trip wipes that trip's path and scuffs.
- **Dinner is served** after the sixth leaf's trip, or sooner if no way is found to take a longer table anywhere else. Of houses 1 to 300, with Grandma steering, 235 used all six leaves, and none fewer than three.

A house's number, from 1 to 999, is its seed, so `?house=21` is the same house for everyone. A reload starts the evening again.

## Its rules, and what's proved

**A room is requested only after a way has been found to get the current table there.** It's proved that each request comes with steps that take the table, at its present length and from where it stood when the room was named, to a place where it can be set down. It's also proved that redoing a trip returns to the start of that way. The search isn't proved: each of its answers is checked by walking it with the player's own steps, and the proof trusts that short check, `route.leads_to`. It can miss a way that exists. That it finds one is only tested, for the first request of all 999 houses and for whole evenings in a few.

**The uncle takes the clear step that strains his grip least.** For each step of yours he has eleven, which are to go straight along with it or to shuffle up to 10 cm to either side. The strain is how far his end is pulled from where he was holding it. It's proved that the step he takes is one of these and is clear, that no clear one has less strain, and that he only refuses when none is clear. Working out the steps and the strain is only tested.

**Each added leaf gives exactly two seats, and every relative gets one.** It's proved that a leaf keeps the old seats and adds two new ones, that a doorbell adds one leaf and seats the two who came, that there are as many guests as seats, and that nobody shares a seat or loses one. That nobody arrives twice is only tested.

**Every place that's met gets a scuff, and no bump counts twice.** A step meets whatever the table or a carrier would run into by going 5 cm the way that you steer. Something that only leaves no room to slide or shuffle aside isn't met until you steer into it. It's proved that each place that a step meets gets a scuff or is covered by one from that trip, that a step adds no scuff anywhere else and removes none, that no scuff is covered by an earlier one from its trip, and that a step makes at most one knock and one remark. Working out where things meet, and which places a scuff covers, is only tested.

It's also proved that the table and its carriers always pass the test for being clear of the walls and furniture, that a doorbell never names the room that was just asked for, and that the meal only begins where the table passes the test for having room for its chairs.

The geometry behind those two tests is only tested, as are the floor plans, the controls and what the page counts and draws. No test listens to the sound.

## The code

It's all in site/src, with each file's tests beside it.

| Part | Files |
|-|-|
| The rules | `evening`, `route`, `uncle`, `walking`, `dining_table` |
| What they stand on | `geometry`, `obstacles`, `house`, `trip`, `family` |
| Making a house | `blueprint`, `builder`, `furniture` |
| Looking for a way | `search`, `distances` |
| What people say | `words`, `remarks` |
| The page's state | `game`, `steering`, `commentary`, `sounds` |
| Its views | `app`, `stage`, `panel`, `meal`, and the SVG in `drawing/` |

The page uses Stet's look, icons, dialog and tooltips. It leaves these parts:

- widgets/shortcuts runs a command when a key is pressed, and steering needs to know which keys are held.
- extra/zoomable pans on a drag or an arrow key, and here both of those steer.
- extra/data_table is for rows to sort and filter. The list of trips is the picture's color key, of seven buttons at most.

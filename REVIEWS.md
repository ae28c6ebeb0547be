# Reviews

## 2027-01-08, after "Back up a meter"

**No bug was found.**

### What was tried

The built page was driven in Chromium by keys, mouse and finger, in seven sizes of window.

- **Backing up:** 123 times amid random steering, over three trips in each of six houses. Each time, the table, the carriers and the scuffs were as they had been 20 moves earlier, and a reload after each doorbell changed nothing. Also by a double tap, once the focused button is disabled, and behind the question about leaving.
- **Par:** taking Grandma's steps by mouse clicks on house 14's sixth trip gave 11 scuffs, par 11 and a star.
- **Storage and tabs:** storage that's refused, twelve odd or damaged books, a book of 999 houses, leaving an evening that another tab had replaced, and resuming another tab's evening from the book.
- **The rest:** a worker that can't be loaded, serving from a subfolder, asking Grandma 30 times in a row, letting go outside the plan or in a dialog, and opening the saved picture by itself.
- **A trip of 36,000 steps,** which is ten minutes of walking to and fro. It resumed in about a second. Reloading its dinner and drawing the picture took 17 seconds, on a busy machine with no GPU.
- **All 999 houses by Grandma's ways,** outside the page. Every trip ended at par, every evening replayed exactly, and 890 used all six leaves, as README.md says.

### For the owner to decide

None of these breaks a written rule, but each could hurt a player.

1. **Grandma can be stumped on her own way, after backing up.** In house 14, let her steer five trips and two seconds of the sixth, and press Backspace. Tap up and down in turn until the table has moved 20 times, and press "Show me how". She can't see a way, and her dots are wiped. Back up, which returns the table to where she had steered it, and ask again. She still "can't see a way from here", and suggests redoing the whole trip. Without the first asking, she gives the way from that very spot. Should she remember a way until she has a new one?
2. **One bad entry costs the whole book.** With 998 good houses and one that had more stars than trips, the book was unreadable, and the next dinner replaced it with that dinner's house alone. Should the good entries be kept? Damage that looks possible goes unnoticed: 0 stars changed to 4 of 4 was shown as the best.
3. **Dinner can come early though there's a way on.** With Grandma steering, 20 of houses 1 to 200 dine early. In a copy whose second look did ten times the work, five of them went on to all six leaves: 82, 117, 160, 162 and 195. House 117 now stops at three. Is that worth a longer pause?
4. **The keys can't copy Grandma's steps exactly.** Her ways have diagonal steps, but the first key that's pressed takes a straight step at once, however soon the second follows. So "par can always be met" is only assured for someone who clicks out each step with the mouse. Is that enough?
5. **A dinner that was called a new best can be lost.** Chromium was killed two seconds after house 37's dinner. It came back on the second trip, with no book. Also, when another tab wrote over the book and the dining tab closed within the second, the dinner was missing from the book until that evening was resumed.

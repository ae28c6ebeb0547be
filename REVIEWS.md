# Reviews

## 2027-01-08, after "Back up a meter"

**No bug was found.**

### What was tried

The built page was driven in Chromium by keys, mouse and finger, in seven sizes of window.

- **Backing up:** 123 times amid random steering, over three trips in each of six houses. Each time, the table, the carriers and the scuffs were as they had been 20 moves earlier, and a reload after each doorbell changed nothing. Also by a double tap, once the focused button is disabled, and behind the question about leaving.
- **Par:** taking Grandma's steps by mouse clicks on house 14's sixth trip gave 11 scuffs, par 11 and a star.
- **Storage and tabs:** storage that's refused, twelve odd or damaged books, a book of 999 houses, leaving an evening that another tab had replaced, and resuming another tab's evening from the book.
- **The rest:** a worker that can't be loaded, serving from a subfolder, asking Grandma 30 times in a row, letting go outside the plan or in a dialog, and opening the saved picture by itself.
- **A trip of 36,000 steps,** which is ten minutes of walking to and fro. It resumed in about a second. Reloading its dinner and drawing the picture took 17 seconds, on a busy machine with no GPU.
- **All 999 houses by Grandma's ways,** outside the page. Every trip ended at par, every evening replayed exactly, and 890 used all six leaves, as README.md says.

### For the owner to decide

None of these breaks a written rule, but each could hurt a player.

1. **Grandma can be stumped on her own way, after backing up.** In house 14, let her steer five trips and two seconds of the sixth, and press Backspace. Tap up and down in turn until the table has moved 20 times, and press "Show me how". She can't see a way, and her dots are wiped. Back up, which returns the table to where she had steered it, and ask again. She still "can't see a way from here", and suggests redoing the whole trip. Without the first asking, she gives the way from that very spot. Should she remember a way until she has a new one?
2. **One bad entry costs the whole book.** With 998 good houses and one that had more stars than trips, the book was unreadable, and the next dinner replaced it with that dinner's house alone. Should the good entries be kept? Damage that looks possible goes unnoticed: 0 stars changed to 4 of 4 was shown as the best.
3. **Dinner can come early though there's a way on.** With Grandma steering, 20 of houses 1 to 200 dine early. In a copy whose second look did ten times the work, five of them went on to all six leaves: 82, 117, 160, 162 and 195. House 117 now stops at three. Is that worth a longer pause?
4. **The keys can't copy Grandma's steps exactly.** Her ways have diagonal steps, but the first key that's pressed takes a straight step at once, however soon the second follows. So "par can always be met" is only assured for someone who clicks out each step with the mouse. Is that enough?
5. **A dinner that was called a new best can be lost.** Chromium was killed two seconds after house 37's dinner. It came back on the second trip, with no book. Also, when another tab wrote over the book and the dining tab closed within the second, the dinner was missing from the book until that evening was resumed.

## 2027-01-08, a second review

**Two bugs were found, both on small screens.** They were seen in the released page in Chromium, with the window's size and the finger emulated. Sizes of window are in CSS pixels.

### Bugs

1. **The house disappears in a small window that's wider than it's tall.**
   - Input: open `?house=37` on a phone whose page is 360 by 320, as in a split screen.
   - Right: a plan that can be seen and steered on, since the game can't be played without it. At 360 by 360 it's 360 by 242.
   - Seen: the plan is 0 by 0, and scrolling doesn't bring it. Grandma can still steer to dinner, and the closing picture is 0 by 0 too. The plan is 19 by 13 at 390 by 370, and 41 by 27 at 412 by 380. It's 41 by 27 in a desktop window of 427 by 240 too, which is 1280 by 720 zoomed to 300%.
2. **On a narrow phone, the table veers over a meter from where the finger leads it.**
   - Input: open `?house=14` at 300 by 700, which is a 390 phone zoomed to 130%. Let Grandma steer the first trip. After the doorbell, put a finger on the plan, drag it 20 pixels straight left, and hold it there for a second.
   - Right: the player goes straight left, since the front copies the finger's moves. At 390 wide, the same drag goes from (884, 768) on the plan to (789, 769).
   - Seen: at the first step the whole plan drops 19 pixels under the finger, and the player ends at (745, 624), 145 cm off the line. If the first trip is made by holding right instead, the veer leaves a scuff, which it doesn't at 390.
   - It happens in the middle of a trip too. At 312 wide, tap right 70 times in house 14, and drag 20 pixels right. The plan drops as the trip goes over par, and the player ends 151 cm off the line. It wasn't seen at 315 or wider, but the widths may differ with a phone's own font.

### For the owner to decide

1. **One click too many on "Grandma, steer" throws the dinner away.** At 1280 by 800, let her steer all seven trips of house 21. Dinner's "Another house" appears just where her button was, and asks nothing. A click there 1.5 seconds after the table went down, as for an eighth trip, opened another house. The book had the dinner, but its picture was gone for good. Should it be possible to get the last dinner back?
2. **A stalled connection holds up the first doorbell.** The server took the request for the worker's script and didn't answer. After 90 seconds, house 14 still said that the family was deciding. If the script fails outright, the doorbell comes in 1.2 seconds. Should the page stop waiting for it?
3. **A reload turns the sound back on,** though it resumes the evening. Should "Mute" be kept?

### What else was tried, and held

- **Random steering and backing up,** outside the page, as JavaScript: 749,000 steps over 547 trips in 83 houses. Nobody left the house or jumped, every scuff faced indoors, and every evening had three leaves or more and came back from its text. The longest pause was 1.5 seconds. Asked from wherever the table had got to, Grandma saw no way 21 times in 514. No house of the 999 took over 0.15 seconds to begin.
- **Two tabs of random clicks, keys and reloads,** for nearly seven minutes. There was no error, the seats and scuffs always added up, and no best got worse.
- **Input:** two fingers, a canceled touch, two mouse buttons at once, Enter held in the book, and arrow keys behind the question about leaving.
- **The browser:** fifteen odd addresses, Back and Forward, plain HTTP under a host name, dark mode, a tab frozen during the pause, and a login page served in place of the worker's script.
- **The book of 999 houses,** by Tab and by scrolling to the last, on a phone both ways up.
- **The sound,** measured at the browser's output: a knock and a doorbell sound, and nothing does when muted.
- **The saved picture** has every scuff. If a trip is picked, the others are saved faded, as they're shown.

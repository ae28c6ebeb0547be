fn dinner(stars: Size, leaves: Leaves, scuffs: Size, stamp: Str = "a") -> Dinner {
  Dinner { stars, trips: leaves + 1, leaves, scuffs, stamp }
}

fn sample() -> Book {
  var book = Book()
  _ = book.enter(160, dinner(2, 5, 14))
  _ = book.enter(14, dinner(1, 6, 31))
  book
}

test "most stars is best, then most leaves, then fewest scuffs, and a tie changes nothing" {
  (stars, leaves, scuffs, is_better) = each(
    (3, 3, 99, true),
    (1, 6, 0, false),
    (2, 6, 99, true),
    (2, 4, 0, false),
    (2, 5, 13, true),
    (2, 5, 15, false),
    (2, 5, 14, false),
  )
  var book = sample()
  later = dinner(stars, leaves, scuffs, stamp: "b")
  expect book.enter(160, later) == is_better
  expect book.bests.get(160) == if is_better { later } else { dinner(2, 5, 14) }
  expect book.bests.get(14) == dinner(1, 6, 31)
}

test "houses are listed by number, and their stars add up" {
  expect sample().entries().map(entry => Int(entry.house)) == [14, 160] and sample().stars() == 3
  expect Book().entries().is_empty() and Book().stars() == 0
}

expect Book.read(none) == Book() and Book.read(sample().text()) == sample()

test "a text that's cut off anywhere is unreadable" {
  text = sample().text()
  for at in 0..text.size { expect Book.read(text[..at]) is none }
}

test "one impossible entry makes the book unreadable" {
  (right, wrong) = each(
    (`"stars":2`, `"stars":7`),
    (`"stars":2`, `"stars":-1`),
    (`"stars":2`, `"stars":1.5`),
    (`"stars":2,`, ""),
    (`"trips":6`, `"trips":5`),
    (`"trips":7,"leaves":6`, `"trips":8,"leaves":7`),
    (`"scuffs":14`, `"scuffs":-1`),
    (`[160,`, `[0,`),
    (`[160,`, `[1000,`),
    (`[160,`, `[14,`),
    (`"bests"`, `"beasts"`),
  )
  expect Book.read(sample().text().replace(right, wrong)) is none
}

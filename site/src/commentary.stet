// What the uncle is saying at the moment.
import ./remarks { Occasion }

pub var saying: Text? = none
var times_said = Map<Occasion, Size>()

pub action remark_on(occasion: Occasion) {
  skip if running

  times = @times_said.get(occasion) else 0
  @times_said[occasion] = times + 1
  @saying = remarks.remark(occasion, times)
  await sleep(1600ms)
  @saying = none

  // He draws breath before he says anything else.
  await sleep(1s)
}

pub fn hush() {
  remark_on.stop()
  @saying = none
}

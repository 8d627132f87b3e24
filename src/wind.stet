// Gusts. The whole morning's are drawn at dawn, so a tower has the same ones each time.
import random { Rng }
import ./shift { ticks_per_second }

const warning = 3 * ticks_per_second
const duration = 2 * ticks_per_second

// A gust pushes like two rows of tilt, so leaning two rows into it cancels it.
pub table Heading | push: Int {
  left            | -2
  right           | 2
}

pub data Gust { starts: Size, heading: Heading }

pub type Wind = calm | rising(Heading) | blowing(Heading)

pub fn forecast(edit rng: Rng) -> List<Gust> {
  var gusts = List<Gust>(), starts = 0
  loop {
    starts += rng.between(22, 38) * ticks_per_second
    if starts >= shift.deadline { return gusts }
    gusts.push(Gust { starts, heading: if rng.below(2) == 0 { :left } else { :right } })
  }
}

pub fn at(gusts: [Gust], now: Int) -> Wind {
  gust = gusts.first_where(each => each.starts - warning <= now < each.starts + duration)
    else return :calm
  if now < gust.starts { :rising(gust.heading) } else { :blowing(gust.heading) }
}

pub fn Wind.push(self) -> Int {
  if self is :blowing(heading) { heading.push } else { 0 }
}

test "every gust gives three seconds' warning, and blows for two" (seed: u32) {
  var rng = random.new(seed)
  gusts = forecast(edit rng)
  expect gusts.size >= 6
  for gust in gusts {
    (rising, blowing) = (Wind.rising(gust.heading), Wind.blowing(gust.heading))
    expect [-61, -60, -1, 0, 39, 40].map(offset => at(gusts, gust.starts + offset))
      == [Wind.calm, rising, rising, blowing, blowing, :calm]
  }
}

test "a gust comes every 22 to 38 seconds, all morning" (seed: u32) {
  var rng = random.new(seed), last = 0
  for gust in forecast(edit rng) {
    expect 22 * 20 <= gust.starts - last <= 38 * 20
    last = gust.starts
  }

  expect 0 < 240 * 20 - last <= 38 * 20
}

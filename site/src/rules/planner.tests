// A demand that's legible wherever its picture has a #.
pub fn demand(needed: Size, picture: Str, is_small_print: Bool = false) -> Demand {
  Demand { needed, legible: picture.bytes.map(mark => mark == '#'), is_small_print }
}

// Draws the plan with a digit for the text that's read in each frame.
fn drawn(demands: [Demand]) -> Text {
  attention = plan(demands, demands[0].legible.size).schedule.attention
  attention.map(held => if held is some(text) { "{text}" } else { "." }).join("")
}

test "the text that leaves first is read first" {
  expect drawn([demand(3, "########"), demand(2, "####....")]) == "11000..."
}

test "a headline makes way for small print if it can be read later" {
  expect drawn([demand(3, "########"), demand(2, "##......", is_small_print: true)]) == "11000..."
}

test "it's the small print that goes short" {
  expect drawn([demand(3, "####.", is_small_print: true), demand(3, ".####")]) == "00111"
}

fn shortfalls(demands: [Demand]) -> List<Size> {
  schedule = plan(demands, demands[0].legible.size).schedule
  List<Size>.filled_by(demands.size, text => schedule.shortfall(text))
}

test "among equals the text that leaves last goes short, wherever it is in the list" {
  is_small_print = each(false, true)
  (early, late) = (
    demand(3, ".###.", is_small_print: is_small_print),
    demand(3, "#####", is_small_print: is_small_print),
  )
  expect shortfalls([early, late]) == [0, 1] and shortfalls([late, early]) == [1, 0]
}

test "of two that leave together, the one in front goes short" {
  expect shortfalls([demand(3, "####"), demand(3, ".###")]) == [0, 2]
  expect shortfalls([demand(3, ".###"), demand(3, "####")]) == [0, 2]
}

test "frames are passed along a chain of texts" {
  demands = [demand(1, "##.."), demand(1, ".##."), demand(1, "#...", is_small_print: true)]
  expect drawn(demands) == "201."
}

test "a text with a late deadline is read first if it's about to be covered" {
  expect drawn([demand(3, "##...#"), demand(3, "#####.")]) == "001110"
}

test "an advertisement with no text has an idle reader" {
  expect plan([], 3).schedule.attention == [none, none, none]
}

pub type Need = Int where 0 <= it <= 4
pub data SmallDemand { needed: Need, legible: [Bool; 6], is_small_print: Bool }

pub fn small_demands(drawn: [SmallDemand]) -> List<Demand> {
  drawn[..min(drawn.size, 4)].map(it => {
    Demand { needed: it.needed, legible: it.legible, is_small_print: it.is_small_print }
  })
}

// The most frames of reading that there can be from `frame` on, found by trying every choice.
fn most_read(demands: [Demand], frame: Size) -> Int {
  if frame == 6 { return 0 }
  var most = most_read(demands, frame + 1)
  for text, wanted in demands {
    if wanted.needed == 0 or not wanted.legible[frame] { continue }
    var rest: List<Demand> = demands
    rest[text].needed -= 1
    most = max(most, 1 + most_read(rest, frame + 1))
  }

  most
}

test "no schedule reads more, or reads more of the headlines" (drawn: List<SmallDemand>) {
  demands = small_demands(drawn)
  read = plan(demands, 6).schedule.attention.filter_map(held => held)
  expect read.size == most_read(demands, 0)
  expect read.count(text => not demands[text].is_small_print)
    == most_read(demands.filter(it => not it.is_small_print), 0)
}

test "each text gets all that those ahead of it can spare" (drawn: List<SmallDemand>) {
  demands = small_demands(drawn)
  given = plan(demands, 6).schedule.given
  var ahead = List<Demand>()
  for is_small_print in [false, true] {
    for last_frame in 0..6 {
      for text, wanted in demands {
        leaves_now = wanted.legible[last_frame] and not wanted.legible[last_frame + 1..].has(true)
        if wanted.is_small_print != is_small_print or not leaves_now { continue }
        expect given[text] == most_read(ahead + [wanted], 0) - most_read(ahead, 0)
        ahead.push(wanted)
      }
    }
  }
}

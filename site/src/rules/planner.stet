// Finds a schedule that reads as much as any schedule could.
//
// Texts can be covered and uncovered at any time, so taking them by deadline isn't enough. This is
// a bipartite matching of texts to frames. A text that's short of time takes frames from a second,
// which takes frames from a third, and so on, until one of them finds frames that nobody has.
import ./overload
import ./schedule { Demand, Schedule, asks_no_more, has_no_repeats, is_possible, spent_on }

part proofs/planner

// Whether the reader spends on `group` every frame in which one of its texts is legible. If so, no
// text in the group can gain a frame unless another one loses it.
pub spec fn is_packed(schedule: Schedule, group: [Size]) -> Bool {
  every text in group {
    text < schedule.demands.size and is_held_by(schedule, text, group)
  }
}

// Whether every frame in which `text` is legible is spent on a text in `group`.
pub spec fn is_held_by(schedule: Schedule, text: Size, group: [Size]) -> Bool {
  every frame, held in schedule.attention {
    if schedule.demands[text].is_legible(frame) { held is some(other) and group.has(other) }
  }
}

// The order in which texts are served. Claims and prices come before small print, then the one
// that's last legible sooner, and then the one that's further back.
pub spec fn is_ahead(demands: [Demand], a: Size, b: Size) -> Bool {
  (first, second) = (demands[a], demands[b])
  if first.is_small_print != second.is_small_print { return second.is_small_print }
  if deadline(first) != deadline(second) { deadline(first) < deadline(second) } else { a < b }
}

// Whether no reader could give `text` more than its share, except by taking time from a text that's
// ahead of it.
pub spec fn has_all_that_is_left(
  demands: [Demand],
  frames: Size,
  shares: [Size],
  text: Size,
) -> Bool {
  every attention: List<Size?> {
    if attention.size == frames
        and is_possible(demands, attention)
        and every other in 0..demands.size {
          if is_ahead(demands, other, text) { spent_on(attention, other) >= shares[other] }
        } {
      spent_on(attention, text) <= shares[text]
    }
  }
}

// Whether a text goes short only for the sake of those that are ahead of it.
pub spec fn is_fair(demands: [Demand], frames: Size, shares: [Size]) -> Bool {
  shares.size == demands.size and every text, share in shares {
    if share < demands[text].needed { has_all_that_is_left(demands, frames, shares, text) }
  }
}

// A schedule that can't be improved. `crowded` has each text that isn't finished, and all the texts
// that stand in its way.
pub type Plan { pub readonly schedule: Schedule, pub readonly crowded: List<Size> }
  claim is_packed(@schedule, @crowded)
  claim every text in 0..@schedule.demands.size {
    if @schedule.shortfall(text) > 0 { @crowded.has(text) }
  }

pub fn plan(demands: [Demand], frames: Size) -> Plan {
  claim terminates
  claim never panics
  claim result.schedule.demands == demands and result.schedule.attention.size == frames
  claim is_fair(demands, frames, result.schedule.given)

  var schedule = Schedule.following(demands, propose(demands, frames))
  spec proposed = schedule.given

  // There's nothing left to gain by now, and this last search is what shows it.
  crowded = make_room(edit schedule, List<Size>.filled_by(demands.size, text => text))
  proof gains_keep_it_fair(demands, frames, proposed, schedule.given)
  Plan { schedule, crowded }
}

// People read the headlines first, so it's the small print that goes short. That settles each
// text's share. The shares are then laid out again by deadline alone, as the reader jumps about
// less that way.
fn propose(demands: [Demand], frames: Size) -> Schedule {
  claim result.attention.size == frames and asks_no_more(result.demands, demands)
  claim is_fair(demands, frames, result.given)

  settled = serve_in_turn(demands, frames)
  shares = List<Demand>.filled_by(demands.size, text => Demand {
    needed: settled.given[text],
    legible: demands[text].legible,
    is_small_print: false,
  })

  laid_out = serve_in_turn(shares, frames)
  proof all_shares_are_met(settled, laid_out)
  laid_out
}

// A text may be moved for one that's served after it, but it never loses time.
fn serve_in_turn(demands: [Demand], frames: Size) -> Schedule {
  claim result.demands == demands and result.attention.size == frames
  claim is_fair(demands, frames, result.given)

  var schedule = Schedule(demands, frames)
  turns = in_turn(demands)
  for turn, text in turns {
    invariant every other, share in schedule.given { share == 0 or turns[..turn].has(other) }
    invariant every served in turns[..turn] {
      if schedule.given[served] < demands[served].needed {
        has_all_that_is_left(demands, frames, schedule.given, served)
      }
    }

    group = make_room(edit schedule, [text])
    prove if schedule.given[text] < demands[text].needed {
      has_all_that_is_left(demands, frames, schedule.given, text)
    } by {
      packed_text_has_all_that_is_left(schedule, group, text)
    }
  }

  schedule
}

fn in_turn(demands: [Demand]) -> List<Size> {
  claim every text in result { text < demands.size }
  claim every text in 0..demands.size { result.has(text) }
  claim every later in 0..result.size {
    every earlier in 0..later { is_ahead(demands, result[earlier], result[later]) }
  }

  List<Size>
    .filled_by(demands.size, text => text)
    .sorted_by(text => (demands[text].is_small_print, deadline(demands[text])))
}

// The last frame in which a text is legible.
fn deadline(demand: Demand) -> Size {
  claim every frame in 0..demand.legible.size {
    if demand.is_legible(frame) { frame <= result and demand.is_legible(result) }
  }

  demand.legible.find_last_where(it => it) else 0
}

// Gives `texts` all the frames that can be found for them. It returns those that are still short,
// along with the texts in their way.
fn make_room(edit schedule: Schedule, texts: [Size]) -> List<Size> {
  proved require has_no_repeats(texts) and every text in texts { text < schedule.demands.size }
  claim terminates
  claim never panics
  claim schedule.demands == old schedule.demands
  claim schedule.attention.size == old schedule.attention.size
  claim only_these_gain(old schedule.given, schedule.given, texts)
  claim has_no_repeats(result) and is_packed(schedule, result)
  claim every text in texts {
    if schedule.shortfall(text) > 0 { result.has(text) }
  }

  loop {
    decreases total_shortfall(schedule.demands, schedule.given, texts)

    match search(schedule, texts.filter(text => schedule.shortfall(text) > 0)) {
      :chain(chain) => {
        spec before = schedule.given
        pass_frames_along(edit schedule, chain)
        proof a_gain_leaves_less_to_do(schedule.demands, before, schedule.given, texts, chain[0])
      }
      :packed(group) => return group
    }
  }
}

// In a chain, each text could use a frame that the next one has, and the last could use a free one.
type Found = chain(List<Size>) | packed(List<Size>)

// Searches breadth first for a chain that begins with one of the `short` texts.
fn search(schedule: Schedule, short: [Size]) -> Found {
  proved require has_no_repeats(short) and every text in short { text < schedule.demands.size }
  claim terminates
  claim never panics
  claim match result {
    :chain(chain) => is_chain(schedule, chain) and short.has(chain[0])
    :packed(group) => has_no_repeats(group)
      and is_packed(schedule, group)
      and every text in short { group.has(text) }
  }

  // `paths` has the way to each text that's been reached.
  var reached: List<Size> = short
  var paths = short.map(text => List<Size>.filled(1, text))
  var at: Size = 0
  while at < reached.size {
    decreases schedule.demands.size - at
    invariant has_no_repeats(reached) and every text in reached { text < schedule.demands.size }
    invariant paths.size == reached.size
    invariant every place, path in paths {
      is_path(schedule, path)
        and short.has(path[0])
        and path[path.size - 1] == reached[place]
        and every text in path { reached.has(text) }
    }

    // This is why the group is packed once the search has run out of texts.
    invariant every done in 0..at { is_held_by(schedule, reached[done], reached) }

    proof pigeonhole_in_range(reached, text => Int(text), 0, schedule.demands.size)
    path = copy paths[at]
    in_the_way = rivals(schedule, reached[at]) else return :chain(path)
    newcomers = in_the_way.filter(rival => not reached.has(rival))
    paths.append(newcomers.map(rival => path + [rival]))
    reached.extend(newcomers)
    at += 1
  }

  :packed(reached)
}

// The texts that have the frames in which `text` is legible, or none if one of those is free.
fn rivals(schedule: Schedule, text: Size) -> List<Size>? {
  proved require text < schedule.demands.size
  claim if result is some(group) {
    has_no_repeats(group) and is_held_by(schedule, text, group) and every rival in group {
      rival < schedule.demands.size and could_take_from(schedule, text, rival)
    }
  } else {
    could_take_from(schedule, text, none)
  }

  var found = List<Size>()
  for frame, held in schedule.attention {
    if not schedule.demands[text].is_legible(frame) { continue }
    rival = try held
    if not found.has(rival) { found.push(rival) }
  }

  found
}

// The first text in the chain gains as many frames as the chain can carry, and the rest break even.
fn pass_frames_along(edit schedule: Schedule, chain: [Size]) {
  proved require is_chain(schedule, chain) and schedule.shortfall(chain[0]) > 0
  claim never panics
  claim schedule.demands == old schedule.demands
  claim schedule.attention.size == old schedule.attention.size
  claim every text, had in old schedule.given {
    if text == chain[0] { schedule.given[text] > had } else { schedule.given[text] == had }
  }

  var offers = List<List<Size>>(), count = schedule.shortfall(chain[0])
  for at, text in chain {
    invariant 1 <= count <= schedule.shortfall(chain[0]) and offers.size == at
    invariant every place, offer in offers {
      count <= offer.size and is_offer(schedule, offer, chain[place], chain.get(place + 1))
    }

    offer = frames_on_offer(schedule, text, chain.get(at + 1))
    count = min(count, offer.size)
    offers.push(offer)
  }

  for at, text in chain {
    invariant every place in at..chain.size {
      is_offer(schedule, offers[place], chain[place], chain.get(place + 1))
    }

    // Only the text whose turn it is has yet to get back the frames that it gave up.
    invariant every other, had in old schedule.given {
      schedule.given[other]
        == had
          + (if other == chain[0] { count } else { 0 })
          - (if chain.get(at) == some(other) { count } else { 0 })
    }

    hand_over(edit schedule, offers[at][..count], text, chain.get(at + 1))
  }
}

fn hand_over(edit schedule: Schedule, frames: [Size], text: Size, holder: Size?) {
  proved require text < schedule.demands.size and holder != some(text)
  proved require is_offer(schedule, frames, text, holder)
    and frames.size <= schedule.shortfall(text)
  claim never panics
  claim has_handed_over(old schedule, schedule, frames, text, holder)

  for at, frame in frames {
    invariant has_handed_over(old schedule, schedule, frames[..at], text, holder)

    schedule.give(frame, text)
  }
}

// The frames of `holder`'s that `text` could use, best first. That's the earliest free frames, but
// a rival's latest, so that the rival is interrupted as late as it can be.
fn frames_on_offer(schedule: Schedule, text: Size, holder: Size?) -> List<Size> {
  proved require text < schedule.demands.size
  claim is_offer(schedule, result, text, holder)
  claim if could_take_from(schedule, text, holder) { result.size > 0 }

  var frames = List<Size>()
  for frame, held in schedule.attention {
    if held == holder and schedule.demands[text].is_legible(frame) { frames.push(frame) }
  }

  if holder is not none { frames.reverse() }
  frames
}

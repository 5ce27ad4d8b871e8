// Finds a schedule that reads as much as any schedule could.
//
// Texts can be covered and uncovered at any time, so taking them by deadline isn't enough. This is
// a bipartite matching of texts to frames. A text that's short of time takes frames from a second,
// which takes frames from a third, and so on, until one of them finds frames that nobody has.
import ./schedule { Demand, Schedule }

// Whether the reader spends on `group` every frame in which one of its texts is legible. If so, no
// text in the group can gain a frame unless another one loses it.
pub spec fn is_packed(schedule: Schedule, group: [Size]) -> Bool {
  every text in group {
    text < schedule.demands.size and is_held_by(schedule, text, group)
  }
}

// Whether every frame in which `text` is legible is spent on a text in `group`.
pub spec fn is_held_by(schedule: Schedule, text: Size, group: [Size]) -> Bool {
  every frame, held in schedule.attention {
    if schedule.demands[text].is_legible(frame) { held is some(other) and group.has(other) }
  }
}

// A schedule that can't be improved. `crowded` has each text that isn't finished, and all the texts
// that stand in its way.
pub type Plan { pub readonly schedule: Schedule, pub readonly crowded: List<Size> }
  claim is_packed(@schedule, @crowded)
  claim every text in 0..@schedule.demands.size {
    if @schedule.shortfall(text) > 0 { @crowded.has(text) }
  }

pub fn plan(demands: [Demand], frames: Size) -> Plan {
  claim result.schedule.demands == demands and result.schedule.attention.size == frames

  var schedule = Schedule(demands, frames)
  for frame, held in propose(demands, frames).attention {
    if held is some(text) { schedule.give(frame, text) }
  }

  // There's nothing left to gain by now, and this last search is what shows it.
  crowded = make_room(edit schedule, List<Size>.filled_by(demands.size, text => text))
  Plan { schedule, crowded }
}

// People read the headlines first, so it's the small print that goes short. That settles each
// text's share. The shares are then laid out again by deadline alone, as the reader jumps about
// less that way.
fn propose(demands: [Demand], frames: Size) -> Schedule {
  shares = serve_in_turn(demands, frames, headlines_first: true).given
  var trimmed: List<Demand> = demands
  for text, share in shares { trimmed[text].needed = share }
  serve_in_turn(trimmed, frames, headlines_first: false)
}

// A text may be moved for one that's served after it, but it never loses time.
fn serve_in_turn(demands: [Demand], frames: Size, headlines_first: Bool) -> Schedule {
  var schedule = Schedule(demands, frames)
  var turns = List<Size>.filled_by(demands.size, text => text)
  turns.sort_by(text => (headlines_first and demands[text].is_small_print, deadline(demands[text])))
  for text in turns { _ = make_room(edit schedule, [text]) }
  schedule
}

fn deadline(demand: Demand) -> Size { demand.legible.find_last_where(it => it) else 0 }

// Gives `texts` all the frames that can be found for them. It returns those that are still short,
// along with the texts in their way.
fn make_room(edit schedule: Schedule, texts: [Size]) -> List<Size> {
  claim schedule.demands == old schedule.demands
  claim schedule.attention.size == old schedule.attention.size
  claim is_packed(schedule, result)
  claim every text in texts {
    if schedule.shortfall(text) > 0 { result.has(text) }
  }

  loop {
    match search(schedule, texts.filter(text => schedule.shortfall(text) > 0)) {
      :chain(chain) => pass_frames_along(edit schedule, chain)
      :packed(group) => return group
    }
  }
}

// In a chain, each text could use a frame that the next one has, and the last could use a free one.
type Found = chain(List<Size>) | packed(List<Size>)

// Searches breadth first for a chain that begins with one of the `short` texts.
fn search(schedule: Schedule, short: [Size]) -> Found {
  require every text in short { text < schedule.demands.size }
  claim if result is :packed(group) {
    is_packed(schedule, group) and every text in short { group.has(text) }
  }

  var reached: List<Size> = short, reached_from = Map<Size, Size>(), at: Size = 0
  while at < reached.size {
    invariant every text in reached { text < schedule.demands.size }

    // This is why the group is packed once the search has run out of texts.
    invariant every done in 0..at { is_held_by(schedule, reached[done], reached) }

    text = reached[at]
    in_the_way = rivals(schedule, text) else return :chain(chain_to(text, reached_from))
    newcomers = in_the_way.filter(rival => not reached.has(rival))
    for rival in newcomers { reached_from[rival] = text }
    reached.extend(newcomers)
    at += 1
  }

  :packed(reached)
}

// The texts that have the frames in which `text` is legible, or none if one of those is free.
fn rivals(schedule: Schedule, text: Size) -> List<Size>? {
  claim if result is some(group) {
    is_held_by(schedule, text, group) and every rival in group { rival < schedule.demands.size }
  }

  var found = List<Size>()
  for frame, held in schedule.attention {
    if not schedule.demands[text].is_legible(frame) { continue }
    rival = try held
    if not found.has(rival) { found.push(rival) }
  }

  found
}

fn chain_to(last: Size, reached_from: Map<Size, Size>) -> List<Size> {
  var chain: List<Size> = [last]
  while reached_from.get(chain[0]) is some(earlier) { chain.insert(0, earlier) }
  chain
}

// The first text in the chain gains as many frames as the chain can carry, and the rest break even.
fn pass_frames_along(edit schedule: Schedule, chain: [Size]) {
  claim schedule.demands == old schedule.demands
  claim schedule.attention.size == old schedule.attention.size

  var offers = List<List<Size>>(), count = schedule.shortfall(chain[0])
  for at, text in chain {
    offer = frames_on_offer(schedule, text, chain.get(at + 1))
    count = min(count, offer.size)
    offers.push(offer)
  }

  for at, text in chain {
    for frame in offers[at][..count] { schedule.give(frame, text) }
  }
}

// The frames of `holder`'s that `text` could use, best first. That's the earliest free frames, but
// a rival's latest, so that the rival is interrupted as late as it can be.
fn frames_on_offer(schedule: Schedule, text: Size, holder: Size?) -> List<Size> {
  var frames = List<Size>()
  for frame, held in schedule.attention {
    if held == holder and schedule.demands[text].is_legible(frame) { frames.push(frame) }
  }

  if holder is not none { frames.reverse() }
  frames
}

// The stretches of an advertisement that have more text than one reader can take in.
import ./planner { Plan, is_held_by, is_packed }
import ./schedule { Demand, Schedule, has_no_repeats, is_possible, spent_on }

part proofs/overload

// Texts that together need more frames than there are in which any of them is legible. Those
// frames are `available`, in order.
pub data Overload { texts: List<Size>, available: List<Size>, needed: Size }

pub fn is_any_legible(demands: [Demand], texts: [Size], frame: Size) -> Bool {
  texts.any(text => text < demands.size and demands[text].is_legible(frame))
}

// Whether an overload's figures are the true ones, and show that there's too little time.
pub spec fn is_overload(overload: Overload, demands: [Demand], frames: Size) -> Bool {
  has_no_repeats(overload.texts)
    and (every text in overload.texts { text < demands.size })
    and overload.needed == overload.texts.sum(text => demands[text].needed)
    and overload.available.map(frame => Int(frame))
      == range_list(0, frames).filter(frame => is_any_legible(demands, overload.texts, frame))
    and overload.available.size < overload.needed
}

// Whether two texts are ever legible at once.
pub spec fn compete(schedule: Schedule, a: Size, b: Size) -> Bool {
  any frame in 0..schedule.attention.size {
    schedule.demands[a].is_legible(frame) and schedule.demands[b].is_legible(frame)
  }
}

// Whether each text competes with an earlier one, so that they aren't two separate stretches.
pub spec fn is_one_stretch(schedule: Schedule, texts: [Size]) -> Bool {
  every later in 1..texts.size {
    any earlier in 0..later { compete(schedule, texts[earlier], texts[later]) }
  }
}

// Whether the frames that an overload's texts go without add up to just what it lacks.
pub spec fn adds_up(overload: Overload, schedule: Schedule) -> Bool {
  overload.needed - overload.available.size
    == overload.texts.sum(text => schedule.demands[text].needed - schedule.given[text])
}

pub spec fn share_no_text(overloads: [Overload]) -> Bool {
  every later in 0..overloads.size {
    every earlier in 0..later {
      every text in overloads[later].texts { not overloads[earlier].texts.has(text) }
    }
  }
}

// An overload is never the scheduler's fault. In whatever order a reader takes the texts, one of
// them is left unfinished.
pub proof fn no_reader_could_finish(overload: Overload, demands: [Demand], attention: [Size?]) {
  require is_overload(overload, demands, attention.size), is_possible(demands, attention)
  claim any text in overload.texts { spent_on(attention, text) < demands[text].needed }

  spending_adds_up(attention, overload.texts)
  reading_is_in_available_frames(demands, attention, overload.texts)
}

// In whatever order a reader takes the texts, a packed group gets no more frames than it has.
pub proof fn no_reader_could_do_more(schedule: Schedule, group: [Size], attention: [Size?]) {
  require has_no_repeats(group), is_packed(schedule, group)
  require attention.size == schedule.attention.size, is_possible(schedule.demands, attention)
  claim group.sum(text => spent_on(attention, text)) <= group.sum(text => schedule.given[text])

  // Any reader has at most the available frames, and this schedule has them all.
  spending_adds_up(attention, group)
  reading_is_in_available_frames(schedule.demands, attention, group)
  spending_adds_up(schedule.attention, group)
  available_frames_are_read(schedule.demands, schedule.attention, group)
}

pub fn overloads(plan: Plan) -> List<Overload> {
  spec schedule = plan.schedule
  claim every overload in result {
    is_overload(overload, schedule.demands, schedule.attention.size)
      and adds_up(overload, schedule)
      and is_one_stretch(schedule, overload.texts)
  }

  claim share_no_text(result)
  claim every text in 0..schedule.demands.size {
    if schedule.shortfall(text) > 0 {
      any overload in result { overload.texts.has(text) }
    }
  }

  var found = List<Overload>()
  for text in 0..plan.schedule.demands.size {
    invariant share_no_text(found) and every it in found { is_whole(plan, it.texts) }

    if plan.schedule.shortfall(text) == 0 or found.any(it => it.texts.has(text)) { continue }
    group = competing_with(plan, text)
    prove every it in found {
      every member in group { not it.texts.has(member) }
    } by {
      stretch_stays_outside(plan, it.texts, group)
    }

    found.push(measure(plan.schedule, group))
  }

  found
}

// `first`, and every crowded text that shares frames with it, directly or by way of others.
fn competing_with(plan: Plan, first: Size) -> List<Size> {
  require plan.crowded.has(first)
  claim result.first() == first and has_no_repeats(result) and is_packed(plan.schedule, result)
  claim is_one_stretch(plan.schedule, result) and is_whole(plan, result)

  demands = plan.schedule.demands
  var group: List<Size> = [first]
  loop {
    decreases demands.size - group.size
    invariant group.first() == first
      and has_no_repeats(group)
      and is_one_stretch(plan.schedule, group)
    invariant every text in group { plan.crowded.has(text) }

    proof pigeonhole_in_range(group, text => Int(text), 0, demands.size)
    frames = available_to(plan.schedule, group)
    next = plan.crowded.first_where(other => {
      not group.has(other) and frames.any(frame => demands[other].is_legible(frame))
    })

    group.push(next else return group)
  }
}

fn available_to(schedule: Schedule, texts: [Size]) -> List<Size> {
  claim result.map(frame => Int(frame)) == range_list(0, schedule.attention.size)
    .filter(frame => is_any_legible(schedule.demands, texts, frame))
  claim every frame in 0..schedule.attention.size {
    is_any_legible(schedule.demands, texts, frame) == result.has(frame)
  }

  var available = List<Size>()
  for frame in 0..schedule.attention.size {
    if is_any_legible(schedule.demands, texts, frame) { available.push(frame) }
  }

  available
}

fn measure(schedule: Schedule, take texts: List<Size>) -> Overload {
  proved require has_no_repeats(texts) and is_packed(schedule, texts)
  proved require any text in texts { schedule.shortfall(text) > 0 }
  claim result.texts == texts and is_overload(result, schedule.demands, schedule.attention.size)
  claim adds_up(result, schedule)

  available = available_to(schedule, texts)
  proof packed_texts_fill_their_frames(schedule, texts)
  needed = texts.sum(text => schedule.demands[text].needed)
  Overload { texts, available, needed }
}

// What the planner's own steps claim, and why it ends.
part of planner

spec fn only_these_gain(before: [Size], after: [Size], texts: [Size]) -> Bool {
  after.size == before.size and every text, had in before {
    after[text] == had or (after[text] > had and texts.has(text))
  }
}

// Whether `text` is legible in a frame that `holder` has. A free frame's holder is none.
spec fn could_take_from(schedule: Schedule, text: Size, holder: Size?) -> Bool {
  any frame, held in schedule.attention {
    held == holder and schedule.demands[text].is_legible(frame)
  }
}

// In a path, each text could use a frame that the next one has.
spec fn is_path(schedule: Schedule, path: [Size]) -> Bool {
  path.size > 0
    and has_no_repeats(path)
    and (every text in path { text < schedule.demands.size })
    and every at in 1..path.size { could_take_from(schedule, path[at - 1], path[at]) }
}

// A chain is a path whose last text could use a free frame.
spec fn is_chain(schedule: Schedule, chain: [Size]) -> Bool {
  is_path(schedule, chain) and could_take_from(schedule, chain[chain.size - 1], none)
}

// Whether `holder` has all of these frames, and `text` could use them.
spec fn is_offer(schedule: Schedule, frames: [Size], text: Size, holder: Size?) -> Bool {
  has_no_repeats(frames) and every frame in frames {
    frame < schedule.attention.size
      and schedule.attention[frame] == holder
      and schedule.demands[text].is_legible(frame)
  }
}

spec fn has_handed_over(
  before: Schedule,
  after: Schedule,
  frames: [Size],
  text: Size,
  holder: Size?,
) -> Bool {
  after.demands == before.demands
    and after.attention.size == before.attention.size
    and (every frame, held in before.attention {
      frames.has(frame) or after.attention[frame] == held
    })
    and every other, had in before.given {
      after.given[other]
        == had
          + if other == text {
            frames.size
          } else if some(other) == holder {
            -frames.size
          } else {
            0
          }
    }
}

spec fn total_shortfall(demands: [Demand], given: [Size], texts: [Size]) -> Int {
  texts.sum(text => demands[text].needed - given[text])
}

proof fn a_gain_leaves_less_to_do(
  demands: [Demand],
  before: [Size],
  after: [Size],
  texts: [Size],
  gainer: Size,
) {
  require every text in texts {
    text < demands.size
      and text < before.size
      and text < after.size
      and before[text] <= after[text] <= demands[text].needed
  }

  require texts.has(gainer), before[gainer] < after[gainer]
  claim 0 <= total_shortfall(demands, after, texts) < total_shortfall(demands, before, texts)
}

// A packed group has all the frames that it could use. So one of its texts can only gain at the
// cost of another that has some, and those are all ahead of it.
proof fn packed_text_has_all_that_is_left(schedule: Schedule, group: [Size], text: Size) {
  require has_no_repeats(group), is_packed(schedule, group), group.has(text)
  require every other, share in schedule.given {
    share == 0 or other == text or is_ahead(schedule.demands, other, text)
  }

  claim has_all_that_is_left(schedule.demands, schedule.attention.size, schedule.given, text)

  prove every attention: List<Size?> {
    if attention.size == schedule.attention.size and is_possible(schedule.demands, attention) {
      group.sum(other => spent_on(attention, other)) <= group.sum(other => schedule.given[other])
    }
  } by {
    overload.no_reader_could_do_more(schedule, group, attention)
  }
}

proof fn gains_keep_it_fair(demands: [Demand], frames: Size, before: [Size], after: [Size]) {
  require is_fair(demands, frames, before), after.size == before.size
  require every text, had in before { had <= after[text] }
  claim is_fair(demands, frames, after)
}

// `settled` shows that there's room for every share, so no fair schedule of them leaves one short.
proof fn all_shares_are_met(settled: Schedule, laid_out: Schedule) {
  require asks_no_more(laid_out.demands, settled.demands)
  require laid_out.attention.size == settled.attention.size
  require every text, demand in laid_out.demands { demand.needed == settled.given[text] }
  require is_fair(laid_out.demands, laid_out.attention.size, laid_out.given)
  claim laid_out.given == settled.given
}

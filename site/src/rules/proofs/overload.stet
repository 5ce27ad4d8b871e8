// The counting behind an overload: frames can be counted by text or by frame, with the same total.
part of overload

// How many frames `attention` spends on a group of texts.
spec fn spent_on_group(attention: [Size?], texts: [Size]) -> Int {
  attention.count(held => held is some(text) and texts.has(text))
}

spec fn available_count(demands: [Demand], texts: [Size], frames: Size) -> Int {
  range_list(0, frames).count(frame => is_any_legible(demands, texts, frame))
}

proof fn spending_adds_up(attention: [Size?], texts: [Size]) {
  require has_no_repeats(texts)
  claim texts.sum(text => spent_on(attention, text)) == spent_on_group(attention, texts)

  last = texts.last() else return
  others = texts[..texts.size - 1]
  spending_adds_up(attention, others)
  one_more_text(attention, texts, others, last)
}

proof fn one_more_text(attention: [Size?], texts: [Size], others: [Size], last: Size) {
  require texts == others + [last], not others.has(last)
  claim spent_on_group(attention, texts)
    == spent_on_group(attention, others) + spent_on(attention, last)

  if attention.size > 0 {
    one_more_text(attention[..attention.size - 1], texts, others, last)
  }
}

proof fn reading_is_in_available_frames(demands: [Demand], attention: [Size?], texts: [Size]) {
  require is_possible(demands, attention)
  claim spent_on_group(attention, texts) <= available_count(demands, texts, attention.size)

  if attention.size > 0 {
    reading_is_in_available_frames(demands, attention[..attention.size - 1], texts)
  }
}

proof fn available_frames_are_read(demands: [Demand], attention: [Size?], texts: [Size]) {
  require every frame, held in attention {
    if is_any_legible(demands, texts, frame) { held is some(text) and texts.has(text) }
  }

  claim available_count(demands, texts, attention.size) <= spent_on_group(attention, texts)

  if attention.size > 0 {
    available_frames_are_read(demands, attention[..attention.size - 1], texts)
  }
}

proof fn packed_texts_fill_their_frames(schedule: Schedule, texts: [Size]) {
  require has_no_repeats(texts), is_packed(schedule, texts)
  require any text in texts { schedule.shortfall(text) > 0 }
  claim available_count(schedule.demands, texts, schedule.attention.size)
    < texts.sum(text => schedule.demands[text].needed)
  claim available_count(schedule.demands, texts, schedule.attention.size)
    == texts.sum(text => schedule.given[text])

  reading_is_in_available_frames(schedule.demands, schedule.attention, texts)
  spending_adds_up(schedule.attention, texts)
  available_frames_are_read(schedule.demands, schedule.attention, texts)
}

// Whether a group of crowded texts has every crowded text that competes with one of its own.
spec fn is_whole(plan: Plan, group: [Size]) -> Bool {
  every text in group {
    plan.crowded.has(text) and every other in plan.crowded {
      if compete(plan.schedule, text, other) { group.has(other) }
    }
  }
}

proof fn stretch_stays_outside(plan: Plan, whole: [Size], stretch: [Size]) {
  require is_whole(plan, whole), is_one_stretch(plan.schedule, stretch)
  require every text in stretch { plan.crowded.has(text) }
  require stretch.is_empty() or not whole.has(stretch[0])
  claim every text in stretch { not whole.has(text) }

  if stretch.size > 1 {
    stretch_stays_outside(plan, whole, stretch[..stretch.size - 1])
  }
}

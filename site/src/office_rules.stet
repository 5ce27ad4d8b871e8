// Carries out the entries for the office's rules.
import ./desk
import ./entries
import ./rules/office { Measure }

pub fn set_speed(typed: Str) {
  speed = entries.speed(typed) else return
  desk.change(work => work.office.words_a_minute = speed)
}

pub fn set_notice_time(typed: Str) {
  time = entries.notice_time(typed) else return
  desk.change(work => work.office.notice_ms = time)
}

pub fn set_least_headline_size(typed: Str) {
  size = entries.size(typed) else return
  desk.change(work => work.office.least_headline_size = size)
}

pub fn set_least_small_print_size(typed: Str) {
  size = entries.size(typed) else return
  desk.change(work => work.office.least_small_print_size = size)
}

pub fn set_measure(measure: Measure) { desk.change(work => work.office.measure = measure) }

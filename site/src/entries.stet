// Reading the numbers that the reviewer enters, and turning down an entry with a reason. The fields
// hand over their text, since one that's tied to a range would only say that it isn't valid.
import widgets/toasts
import ./rules/ad { Seconds }
import ./rules/office { LetterSize, NoticeTime, WordsAMinute }

pub fn speed(typed: Str) -> WordsAMinute? { try in_range(typed, "words a minute", 30, 1000) }

pub fn notice_time(typed: Str) -> NoticeTime? { try in_range(typed, "milliseconds", 0, 10_000) }

pub fn size(typed: Str) -> LetterSize? { try in_range(typed, "pixels", 1, 400) }

pub fn length(typed: Str) -> Seconds? { try in_range(typed, "seconds", 1, 180) }

fn in_range(typed: Str, unit: Str, least: Int, most: Int) -> Int? {
  if typed.to_int() is some(number) and least <= number <= most { return number }
  ask_for_range(unit, least, most)
  none
}

pub fn ask_for_range(unit: Str, least: Int, most: Int) {
  refuse("Give a whole number of {unit}, from {least} to {most}.")
}

// Each key can be refused, so the last reason gives way to this one. Only a toast that has a button
// can be taken back, which happens when its action is stopped.
pub action refuse(reason: Text) {
  restart if running

  _ = await toasts.show_with_button(reason, "OK", kind: :warning, duration: 5s)
}

// The range of each number that the reviewer can enter, and the warning for one that's outside it.
// The ranges aren't left to the fields, which would only say that an entry isn't valid.
//
// A NumberField hands over its text, so a blank or a fraction gets the warning too. An IntField,
// for a frame or a place, hands over only a whole number. Each function here is none once it has
// warned.
import widgets/toasts
import ./rules/ad { Seconds }
import ./rules/office { LetterSize, NoticeTime, WordsAMinute }

pub fn speed(typed: Str) -> WordsAMinute? { try in_range(typed, "words a minute", 30, 1000) }

pub fn notice_time(typed: Str) -> NoticeTime? { try in_range(typed, "milliseconds", 0, 10_000) }

pub fn size(typed: Str) -> LetterSize? { try in_range(typed, "pixels", 1, 400) }

pub fn length(typed: Str) -> Seconds? { try in_range(typed, "seconds", 1, 180) }

pub fn frame(number: Int, last: Int) -> Size? {
  try accepted(number, 0, last, "Give a frame from 0 to {last}.")
}

// Only a negative number is refused, since any other has a nearest box that's in the picture. The
// warning gives the range in which the box gets just that number.
pub fn place(number: Int, least: Int, most: Int) -> Int? {
  accepted(number, 0, Int.max_value(), asking_for("pixels", least, most))
}

fn in_range(typed: Str, unit: Str, least: Int, most: Int) -> Int? {
  accepted(typed.to_int(), least, most, asking_for(unit, least, most))
}

fn asking_for(unit: Str, least: Int, most: Int) -> Text {
  "Give a whole number of {unit}, from {least} to {most}."
}

fn accepted(entry: Int?, least: Int, most: Int, warning: Text) -> Int? {
  if entry is some(number) and least <= number <= most { return number }
  refuse(warning)
  none
}

// Each key can be refused, so the last reason gives way to this one. Only a toast that has a button
// can be taken back, which happens when its action is stopped.
pub action refuse(reason: Text) {
  restart if running

  _ = await toasts.show_with_button(reason, "OK", kind: :warning, duration: 5s)
}

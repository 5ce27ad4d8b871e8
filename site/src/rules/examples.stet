// Invented advertisements to start from.
import ./ad { Ad }
import ./geometry { Area, Span }
import ./office { LetterSize }
import ./submission { Submission }
import ./timed_box { Kind, TimedBox }
import ./typeset

pub table Example | label: Str {
  broadband       | "Broadband: too much at once"
  car_loan        | "Car loan: shrinking, late conditions"
  bakery          | "Bakery: one that passes"
  mobile          | "Mobile: a cut, two cards and an end card"
}

pub fn Example.submission(self) -> Submission {
  match self {
    :broadband => Submission { title: "Zoomfibre spring offer", ad: broadband() }
    :car_loan => Submission { title: "Marlow Motors 0% event", ad: car_loan() }
    :bakery => Submission { title: "Crumb & Co. breakfast", ad: bakery() }
    :mobile => Submission { title: "Pebble Mobile SIM offer", ad: mobile() }
  }
}

// Each line would pass alone, but the middle scene has too many. Then the logo hides a condition.
fn broadband() -> Ad {
  var ad = Ad(20, 25)
  _ = ad.add(text(:claim, "Still waiting for the wi-fi?", (0, 100), (260, 400, 1400), 130))
  _ = ad.add(picture("🚀 Rocket", (110, 300), (1290, 110, 520, 600)))
  fastest =
    ad.add(text(:claim, "The fastest broadband in town*", (110, 250), (110, 120, 1120), 104))
  price = ad.add(text(:price, "Only £19 a month", (150, 300), (110, 490, 1120), 116))

  speeds = "*Based on average download speeds at peak times. Available to 38% of homes."
  ad.link(ad.add(text(:small_print, speeds, (110, 250), (110, 790, 1700), 40)), [fastest])
  contract = "24-month contract. £35 set-up fee. Price rises by £4 every April."
  ad.link(ad.add(text(:small_print, contract, (150, 300), (110, 880, 1700), 40)), [price])

  gift = ad.add(text(:claim, "Free speaker when you join", (370, 500), (360, 230, 1200), 130))
  stocks = "New customers only. While stocks last."
  ad.link(ad.add(text(:small_print, stocks, (370, 500), (510, 700, 900), 40)), [gift])
  _ = ad.add(picture("⚡ Zoomfibre logo", (460, 500), (1130, 640, 620, 340)))
  ad
}

// One condition shrinks away while it's being read, and the other comes after its claim has gone.
fn car_loan() -> Ad {
  var ad = Ad(15, 25)
  _ = ad.add(picture("🚗 The new Marlow", (0, 375), (1130, 200, 680, 520)))
  interest = ad.add(text(:claim, "0% interest on every car", (10, 160), (110, 250, 950), 120))
  deposit = "Requires a 40% deposit. Subject to status. Over 18s only. Guarantor may be needed."
  shrinking = TimedBox {
    ..text(:small_print, deposit, (10, 160), (110, 830, 1700), 38),
    end_size: 20,
  }

  ad.link(ad.add(shrinking), [interest])

  price = ad.add(text(:price, "Yours for £149 a month", (180, 270), (110, 250, 950), 120))
  balloon = "Plus a final payment of £8,990 after three years."
  ad.link(ad.add(text(:small_print, balloon, (280, 375), (110, 830, 1700), 38)), [price])
  ad
}

fn bakery() -> Ad {
  var ad = Ad(10, 25)
  _ = ad.add(picture("🥐 Croissant", (0, 250), (130, 200, 620, 560)))
  _ = ad.add(text(:claim, "Baked here every morning", (10, 90), (830, 310, 980), 120))
  price = ad.add(text(:price, "Coffee and a croissant for £3", (100, 250), (830, 310, 980), 110))
  hours = "Weekdays before 11am. Excludes airport shops."
  ad.link(ad.add(text(:small_print, hours, (100, 250), (360, 860, 1200), 46)), [price])
  ad
}

// The price moves at a cut while its two cards take turns. The opening claim and its condition come
// back at the end, too briefly to be read again.
fn mobile() -> Ad {
  var ad = Ad(16, 25)
  _ = ad.add(picture("📱 Phone", (100, 220), (1230, 160, 560, 600)))
  _ = ad.add(picture("🎧 Headphones", (220, 340), (130, 160, 560, 600)))
  data = ad.add(text(:claim, "Unlimited data for everyone", (10, 95), (260, 330, 1400), 130))
  fair_use = ad.add(text(:small_print, "Fair use policy applies.", (10, 95), (510, 860, 900), 44))
  ad.link(fair_use, [data])

  price = ad.add(text(:price, "Only £12 a month", (100, 220), (130, 330, 980), 130))
  moved = text(:price, "Only £12 a month", (220, 340), (810, 330, 980), 130)
  ad.update(TimedBox {
    ..moved,
    id: ad.show_again(price, moved.span) else panic("it has only one"),
  })

  for (words, frames) in [
    ("12-month contract. Credit check required. New customers only.", (Size(100), Size(220))),
    ("Price rises by £1.50 every April.", (220, 340)),
  ] {
    card = ad.add(text(:small_print, words, frames, (110, 860, 1700), 44))
    ad.link(card, [price])
    ad.set_takes_turns(card, true)
  }

  for id in [data, fair_use] { _ = ad.show_again(id, Span { start: 350, end: 400 }) }
  ad
}

// `place` has the left edge, the top and the width. The words decide the height.
fn text(
  kind: Kind,
  words: Str,
  frames: (Size, Size),
  place: (Size, Size, Size),
  size: LetterSize,
) -> TimedBox {
  (x, y, width) = place
  box = TimedBox { ..picture(words, frames, (x, y, width, 1)), kind, size }
  typeset.fitted(box) else panic("an example's text doesn't fit the picture")
}

fn picture(name: Str, frames: (Size, Size), place: (Size, Size, Size, Size)) -> TimedBox {
  ((start, end), (x, y, width, height)) = (frames, place)
  area = Area { x, y, width, height }
  TimedBox { id: 0, kind: :picture, text: name, span: Span { start, end }, area, size: 60 }
}

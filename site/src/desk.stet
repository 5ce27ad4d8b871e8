// What's on the reviewer's desk: an advertisement, her office's rules, and the review of the two.
import ./rules/examples { Example }
import ./rules/office { Office }
import ./rules/review { Review }

pub live submission = Example.broadband.submission()
pub live ad = @submission.ad
pub live office = Office {}
pub live review = Review(@ad, @office)

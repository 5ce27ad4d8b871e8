// Looks for remedies in the background. Each one takes several whole reviews to find, which is too
// slow to do between two keystrokes in a long advertisement.
import worker
import ./desk
import ./rules/ad { Ad }
import ./rules/links { Miss }
import ./rules/office { Office }
import ./rules/remedies { Remedies, Remedy }
import ./rules/review { Review }

const pause_in_editing = 150ms

data Search { ad: Ad, office: Office, found: Remedies }

var latest: Search? = none

// A remedy replaces the whole advertisement, so one that was found before a change is never
// offered.
pub live current: Remedies? = if @latest is some(search)
    and search.ad == desk.ad
    and search.office == desk.office {
  search.found
} else {
  none
}

task search_for_remedies {
  run while not desk.has_trial
  restart on desk.ad, desk.office

  await sleep(pause_in_editing)
  (ad, office) = (copy desk.ad, copy desk.office)
  found = await worker.run(() => remedies.suggest(Review(ad, office)))
  @latest = Search { ad, office, found: found else Remedies {} }
}

pub fn for_text(at: Size) -> Remedy? { (try @current).for_texts.get(at) }

pub fn for_miss(miss: Miss) -> Remedy? {
  (try @current).for_misses.get((miss.condition, miss.headline))
}

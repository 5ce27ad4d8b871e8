// A table of each text's figures, for a reviewer who wants to check the sums.
import fields
import extra/data_table { column }
import ../desk
import ../rules/phrases
import ../rules/showings

data Entry {
  name: Text,
  wording: Text,
  words: Size,
  needed: Size,
  legible: Size,
  alone: Text,
  together: Text,
}

pub Entry is fields.Fields

fn entry(at: Size) -> Entry {
  (review, box) = (desk.review, desk.review.ad.boxes[at])
  (needed, legible) = (review.schedule.demands[at].needed, review.legible_frames(at))
  Entry {
    name: phrases.name_of(review.ad, at),
    wording: box.text,
    words: box.word_count(),
    needed,
    legible,
    alone: outcome(needed - legible),
    together: outcome(review.schedule.shortfall(at)),
  }
}

const finished = "Read in full"

fn outcome(shortfall: Int) -> Text {
  if shortfall > 0 { "{phrases.frame_count(shortfall)} short" } else { finished }
}

pub view Ledger() {
  live entries =
    showings.marked_showings(desk.ad).filter(at => desk.ad.boxes[at].word_count() > 0).map(entry)
  live columns = [
    column("name", "Text", width: 130),
    column("wording", "Says", sortable: false),
    column("words", "Words", width: 90, numeric: true),
    column("needed", "Frames needed", width: 150, numeric: true),
    column("legible", "Frames legible", width: 150, numeric: true),
    column("alone", "By itself", sortable: false, width: 185),
    column("together", "With the others", sortable: false, width: 160),
  ]
  live table = data_table.table(@entries, it => it.name, @columns, is_paged: false)

  <section class="ledger panel" aria-labelledby="ledger">
    <h2 id="ledger">"Text by text"</h2>
    <data_table.Table table={@table} label="Each text's frames" empty="There's no text yet.">
      view cell(row, field) {
        text = @table.cell_text(row, field)
        if field is "alone" | "together" {
          <span class="status" class.success={text == finished} class.danger={text != finished}>
            {text}
          </span>
        } else {
          {text}
        }
      }
    </data_table.Table>
  </section>
}

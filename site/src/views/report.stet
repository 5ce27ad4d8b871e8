// The verdict, and each fault that's behind it.
import icons { Icon }
import widgets/tabs
import ../advisor
import ../desk
import ../playhead
import ../rules/faults
import ../rules/findings
import ../rules/links { Miss }
import ../rules/overload { Overload }
import ../rules/phrases
import ../rules/remedies { Remedy }
import ../rules/verdict { verdict }
import ./note_view { NoteView }

table Section | label: Str {
  findings    | "Findings"
  note        | "Draft note"
}

pub view Report() {
  var section = Section.findings

  <section class="report panel" aria-label="Report">
    <Verdict/>
    <tabs.Tabs
      id="report"
      aria-label="Report"
      items={Section.all}
      selected={@section}
      on.select={@section = value}
    >
      view label(tab) { {tab.label} }
    </tabs.Tabs>
    <tabs.Panel id="report" class="panel-body">
      match @section {
        :findings => <Findings/>
        :note => <NoteView/>
      }
    </tabs.Panel>
  </section>
}

view Verdict() {
  live is_failing = not desk.review.passes()
  live is_passing = not @is_failing and verdict.has_text(desk.review)

  <div class="verdict" role="status" class.failing={@is_failing} class.passing={@is_passing}>
    <Icon
      name={
        if @is_passing {
          icons.circle_check
        } else if @is_failing {
          icons.triangle_alert
        } else {
          icons.eye
        }
      }
    />
    <div>
      <h2>{verdict(desk.review)}</h2>
      <p>{verdict.summary(desk.review)}</p>
    </div>
  </div>
}

view Findings() {
  if desk.review.passes() and verdict.has_text(desk.review) { <Margin/> }
  if desk.ad.boxes.is_empty() {
    <p class="hint">"Overloaded stretches and missed conditions will be listed here."</p>
  }
  for overload in faults.overloads_in_order(desk.review) key overload.texts[0] {
    <OverloadFinding overload={overload}/>
  }

  for miss in desk.review.misses key (miss.condition, miss.headline) { <MissFinding miss={miss}/> }
  for query in findings.queries(desk.review) {
    <p class="query"><Icon name={icons.info}/>{query}</p>
  }
}

view Margin() {
  busy = desk.review.schedule.given.sum()

  <div class="finding">
    <p>
      "The reader is busy for {busy} of {phrases.frame_count(desk.ad.frames())}. That reader takes "
      "the texts in the best order and never looks away, so a pass is the best case."
    </p>
  </div>
}

view OverloadFinding(overload: Overload) {
  live stretch = desk.review.stretch_of(overload)

  <article class="finding overload">
    <header>
      <h3>"Overload, {findings.times(desk.review, @stretch)}"</h3>
      <ShowButton frame={@stretch.start}/>
    </header>
    <Budget overload={overload}/>
    <p class="muted">{findings.about_overload(desk.review, overload)}</p>
    for at in faults.short_texts_of(desk.review, overload) {
      <p>{findings.about_shortfall(desk.review, at)}</p>
      <RemedyButton remedy={advisor.for_text(at)}/>
    }
  </article>
}

// Two bars on one scale: the frames that there are, and what each text needs laid end to end.
view Budget(overload: Overload) {
  scale = 100.0 / F64(overload.needed)

  <dl class="budget">
    <dt>"Available"</dt>
    <dd class="scale">
      <i class="available" style.width="{F64(overload.available.size) * scale}%"></i>
    </dd>
    <dd class="figure">{phrases.frame_count(overload.available.size)}</dd>
    <dt>"Needed"</dt>
    <dd class="scale">
      for at in faults.texts_of(desk.review, overload) {
        needed = desk.review.schedule.demands[at].needed
        <i
          class="kind-{desk.ad.boxes[at].kind.name}"
          style.width="{F64(needed) * scale}%"
          data-tip="{phrases.name_of(desk.ad, at)} needs {phrases.frame_count(needed)}"
        >
          "{needed}"
        </i>
      }
    </dd>
    <dd class="figure over">{phrases.frame_count(overload.needed)}</dd>
  </dl>
}

view MissFinding(miss: Miss) {
  <article class="finding miss">
    <header>
      <h3>"A condition misses {phrases.name_of(desk.ad, miss.headline)}"</h3>
      <ShowButton frame={miss.apart[0]}/>
    </header>
    <p>{findings.about_miss(desk.review, miss)}</p>
    <RemedyButton remedy={advisor.for_miss(miss)}/>
  </article>
}

view RemedyButton(remedy: Remedy?) {
  found = remedy else return

  <button class="small remedy" on.click={desk.change(work => work.submission.ad = copy found.ad)}>
    <Icon name={icons.wand_sparkles}/>{found.advice}
  </button>
}

view ShowButton(frame: Size) {
  <button class="link small" on.click={playhead.go_to(frame)}>"Go to frame {frame}"</button>
}

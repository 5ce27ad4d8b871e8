// The panel that has the selected box's settings, or the office's.
import widgets/tabs
import ../desk
import ../editor { Settings }
import ./box_form { BoxForm }
import ./office_form { OfficeForm }

pub view Inspector() {
  <section class="inspector panel" aria-label="Settings">
    <tabs.Tabs
      id="settings"
      aria-label="Settings"
      items={Settings.all}
      selected={editor.settings}
      on.select={editor.show_settings(value)}
    >
      view label(tab) { {tab.label} }
    </tabs.Tabs>
    <tabs.Panel id="settings" class="panel-body">
      if editor.settings == :rules {
        <OfficeForm/>
      } else if editor.selected is some(at) {
        <BoxForm key={desk.ad.boxes[at].id} at={at} box={desk.ad.boxes[at]}/>
      } else {
        <Introduction/>
      }
    </tabs.Panel>
  </section>
}

view Introduction() {
  <p class="lead">"Each line may stay up long enough to read. Could anyone read them all?"</p>
  <ol>
    <li><b>"Play"</b>" to follow one reader, who takes the texts in the best order there is."</li>
    <li>
      <b>"Pick a box"</b>" in the picture or on the timeline, to reword, retime, link or repeat it."
    </li>
    <li><b>"Enter your office's rules"</b>" for speed and size, and copy the note."</li>
  </ol>
  <p class="hint">
    "In the picture, yellow is the word being read, gray words are still to come, and "
    <span class="lost">"red words"</span>" are never reached."
  </p>
}

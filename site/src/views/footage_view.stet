// The video behind the boxes, and the row that chooses it.
import browser
import icons { Icon }
import uploads
import ../footage

pub view Footage() {
  file = footage.file else return

  <video
    file={file}
    muted
    playsinline
    on.loadedmetadata={footage.match_length(event.duration)}
    on.error={footage.give_up()}
    on.mount={await footage.follow_playhead(element)}
  ></video>
}

pub view FootageRow() {
  <div class="footage">
    <Icon name={icons.film}/>
    if footage.file is not none {
      <span>"Your video is behind the boxes, until the page is reloaded."</span>
      <button class="small" on.click={footage.remove()}>"Remove video"</button>
    } else {
      <span>"Lay the boxes over the real advertisement. It stays on this device."</span>
      <uploads.FileButton
        class="small"
        accept="video/*"
        multiple={false}
        on.files={for file in value { footage.show(file) }}
      >
        "Choose a video"
      </uploads.FileButton>
    }
  </div>
}

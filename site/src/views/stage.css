/* The picture is a television's, so it stays dark whatever the page's colors are. */
.stage {
  position: relative;
  aspect-ratio: 16 / 9;
  container-type: inline-size;
  overflow: hidden;
  border-radius: var(--radius);
  background:
    radial-gradient(70% 90% at 85% 10%, #4a2f8f 0, transparent 70%),
    radial-gradient(70% 80% at 5% 100%, #0d5a73 0, transparent 70%),
    #12163a;
  color: white;
  font-family: Arial, "Liberation Sans", Helvetica, sans-serif;
  user-select: none;
}

.box {
  position: absolute;
  isolation: isolate;
  cursor: move;
  display: grid;
  place-content: center;
  border-radius: 0.6cqw;
  outline: 1px dashed #ffffff38;
  outline-offset: -1px;
  background: #0a0c2459;
}

.words { text-align: center; white-space: pre; }
.kind-claim .words, .kind-price .words { font-weight: 700; }
.words span { border-radius: 0.12em; }
.word-unread { color: #ffffff8c; }
.word-current { background: var(--marker); box-shadow: 0 0 0 0.08em var(--marker); color: #17140a; }

.word-never_reached {
  color: #ff9d94;
  text-decoration: underline wavy #ff6a5e;
  text-underline-offset: 0.2em;
}

.being-read { outline: 2px solid var(--marker); }
.sight-covered, .sight-too_small, .sight-covered_and_too_small { outline: 2px dashed #ff6a5e; }
.selected { box-shadow: 0 0 0 2px #12163a, 0 0 0 4px white; }

.corner {
  position: absolute;
  right: -7px;
  bottom: -7px;
  width: 14px;
  height: 14px;
  border: 2px solid #12163a;
  border-radius: 4px;
  background: white;
  cursor: nwse-resize;
}

.tag {
  position: absolute;
  top: 0;
  left: 0;
  display: flex;
  padding: 2px 6px;
  border-radius: 99px;
  translate: -6px -60%;
  font: 600 11px / 1.3 var(--font-sans);
}

.eye { background: var(--marker); color: #17140a; font-size: 13px; }
.fault { background: #c9302a; }

.picture {
  position: absolute;
  inset: 0;
  container-type: size;
  display: flex;
  flex-direction: column;
  align-items: center;
  justify-content: center;
  overflow: hidden;
  border-radius: inherit;
  background: linear-gradient(150deg, #5d4bc4, #2a2a73);
}

.art { display: flex; font-size: 50cqmin; line-height: 1.2; }
.caption { color: #ffffffc4; font-size: clamp(9px, 8cqmin, 16px); text-align: center; }

/* Over a video, the real text shows faintly through its box, and a picture is only an outline. */
.stage:has(:global(video)) .box:not(.kind-picture) { background: #0a0c24b3; }
.stage:has(:global(video)) .picture { background: #5d4bc440; }
.stage:has(:global(video)) .art { display: none; }

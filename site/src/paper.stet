// A scene laid out as a page of script.
import icons { Icon }
import ../../share/masking { ShownLine, SideLine }

// The sheet, with its heading. A `watermark` is repeated faintly across it.
pub view Paper(heading: Str, watermark: Str = "", children: view()) {
  <article class="paper">
    if not watermark.is_empty() {
      <div class="watermark" aria-hidden="true">
        for i in 0..120 { <span>{watermark}</span> }
      </div>
    }
    <h2>{heading}</h2>
    <ol>children()</ol>
  </article>
}

// One line, with `children` as the notes in its margin. It's a stage direction if nobody speaks it.
pub view PaperLine(speaker: Text?, words: view(), children: view(), ...li) {
  <li class.direction={speaker is none} ...>
    <div class="speech">
      if speaker is some(name) { <b>{name}</b> }
      <p>words()</p>
    </div>
    <div class="notes">children()</div>
  </li>
}

// Someone's copy. While an actor rehearses, each of their own lines is hidden until they ask for
// it.
pub view Sides(
  lines: [SideLine],
  speakers: Map<Text, Text>,
  new_lines: [Int] = [],
  is_rehearsing: Bool = false,
) {
  for at, side in lines key at {
    match side {
      :masked => <Mask/>
      :shown(line) => <GivenLine
        key={(line.id, is_rehearsing)}
        line={line}
        speaker={line.speaker.map(id => speakers.get(id) else "")}
        is_new={new_lines.has(line.id)}
        starts_hidden={is_rehearsing and line.reason is :own}
      />
    }
  }
}

view Mask() {
  <li class="masked">
    <div class="speech" aria-hidden="true">
      <span class="redaction"></span><span class="redaction"></span>
    </div>
    <div class="notes"><span class="note"><Icon name={icons.eye_off}/>"Masked"</span></div>
  </li>
}

view GivenLine(line: ShownLine, speaker: Text?, is_new: Bool, starts_hidden: Bool) {
  var is_hidden = starts_hidden

  <PaperLine speaker={speaker} class={line.reason.name}>
    view words() {
      if @is_hidden {
        <button class="small" on.click={@is_hidden = false}>"Say it, then check"</button>
      } else {
        {line.text}
      }
    }
    match line.reason {
      :own => <span class="sr-only">"Your line"</span>
      :cue => <span class="note cue-note"><Icon name={icons.corner_left_down}/>"Your cue"</span>
      :harmless | :cleared => {}
    }
    if line.is_secret {
      <span class="note secret"><Icon name={icons.key_round}/>"Keep this secret"</span>
    }
    if is_new { <span class="badge warning">"Revised"</span> }
  </PaperLine>
}

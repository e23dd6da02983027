// Takes a scene from a word processor or a chat, so that it needn't be typed again.
import widgets/dialog
import ../../share/parts { Part }
import ../../share/pasting { Pasted }

pub view PasteDialog(parts: [Part], on.paste: List<Pasted>, on.close) {
  var text = ""
  live lines = pasting.read_lines(@text, parts)
  live spoken = @lines.count(line => line.speaker is not none)

  <dialog.Dialog class="paste" aria-label="Paste lines" on.close={on.close()}>
    <div class="stack">
      <h2>"Paste lines"</h2>
      <p class="muted">
        "Begin each speech with a character's name, either with a colon or on a line of its own. Anything else becomes a stage direction."
      </p>
      <textarea
        aria-label="Pasted text"
        placeholder="ADA: Who is there?"
        autofocus
        data-never-store=""
        value={edit @text}
      ></textarea>
      <div class="row">
        <p class="muted" role="status">
          "{@spoken.with_noun("speech", "speeches")} and {(@lines.size - @spoken).with_noun("direction", "directions")}"
        </p>
        <button
          type="button"
          class="primary end"
          disabled={@lines.is_empty()}
          on.click={on.paste(@lines)}
        >
          "Add to the scene"
        </button>
        <button type="button" on.click={on.close()}>"Cancel"</button>
      </div>
    </div>
  </dialog.Dialog>
}

import widgets/dialog
import ./pasted_log
import ./pasted_log { PastedLog }

// Asks for a well's layers as cells from a spreadsheet.
pub view PasteDialog(on.paste: PastedLog, on.close) {
  var text = ""
  var problem = ""

  fn read() {
    log = pasted_log.read(@text) catch unreadable {
      @problem = unreadable.message
      return
    }

    on.paste(log)
  }

  <dialog.Dialog aria-label="Paste layers" on.close={on.close()}>
    <div class="stack">
      <h2>"Paste layers"</h2>
      <p>
        "Copy four columns from a spreadsheet: from and to in meters, rock and description. They replace this well's layers, and any ties that you've made to them."
      </p>
      <textarea
        aria-label="Cells"
        rows="6"
        placeholder="0\t45\tAlluvium\tLoose pumice gravel"
        value={edit @text}
        autofocus
      ></textarea>
      if not @problem.is_empty() { <p class="alert danger" role="alert">{@problem}</p> }
      <div class="row">
        <button type="button" class="end" on.click={on.close()}>"Back"</button>
        <button type="button" class="primary" on.click={read()}>"Use these layers"</button>
      </div>
    </div>
  </dialog.Dialog>
}

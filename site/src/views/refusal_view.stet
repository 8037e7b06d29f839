// The notice of a refusal. It stands beside the squares, on whichever side has room.
import widgets/floating { Panel, Placement }

import ../refusal
import ./wording

const beside = Placement { side: :top, align: :start, gap: 1, window_padding: 1 }

// Each refusal is drawn afresh, so that a screen reader also hears one that's repeated.
pub view RefusalView() {
  <div class="refusal" role="status">
    if refusal.newest is some(newest) {
      <Panel key={newest.number} id="refusal" anchor={:element("#squares")} placement={beside}>
        <p>{wording.refusal_text(newest.reason)}</p>
      </Panel>
    }
  </div>
}

import widgets/dialog
import widgets/toasts
import widgets/tooltips

import ./bridge { Bridge }
import ./commands
import ./help { Help }
import ./scene/paint { CanvasLettering, Lettering }
import ./side { Side }
import ./stage { Stage }
import ./toolbar { Toolbar }

with Lettering = CanvasLettering {}

view Page() {
  <div class="app dark" on.keydown={commands.press(event)}>
    <Bridge/>
    <Toolbar/>
    <main class="stage"><Stage/></main>
    <Side/>
    <Help/>
    <dialog.ConfirmDialog/>
    <toasts.ToastList/>
    <tooltips.Tooltips/>
  </div>
}

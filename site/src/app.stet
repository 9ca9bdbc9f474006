import widgets/dialog
import widgets/toasts
import widgets/tooltips

import ./bridge { Bridge }
import ./commands
import ./help { Help }
import ./question { Question }
import ./scene/paint { CanvasLettering, Lettering }
import ./shield { Shield }
import ./side { Side }
import ./stage { Stage }
import ./toolbar { Toolbar }

with Lettering = CanvasLettering {}

view Page() {
  <div class="app dark" on.keydown={commands.press(event)}>
    <Bridge/>
    <Toolbar/>
    <main class="stage"><Stage/></main>
    <Side/>
    <Help/>
    <Question/>
    <dialog.ConfirmDialog/>
    <Shield/>
    <toasts.ToastList/>
    <tooltips.Tooltips/>
  </div>
}

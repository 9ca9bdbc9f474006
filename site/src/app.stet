import widgets/dialog
import widgets/toasts
import widgets/tooltips

import ./bridge { Bridge }
import ./side { Side }
import ./stage { Stage }
import ./toolbar { Toolbar }

view Page() {
  <div class="app dark">
    <Bridge/>
    <Toolbar/>
    <main class="stage"><Stage/></main>
    <Side/>
    <dialog.ConfirmDialog/>
    <toasts.ToastList/>
    <tooltips.Tooltips/>
  </div>
}

import widgets/dialog
import widgets/toasts
import widgets/tooltips

import ./bridge { Bridge }
import ./stage { Stage }
import ./toolbar { Toolbar }

view Page() {
  <div class="app dark">
    <Bridge/>
    <Toolbar/>
    <main class="stage"><Stage/></main>
    <aside class="side"></aside>
    <dialog.ConfirmDialog/>
    <toasts.ToastList/>
    <tooltips.Tooltips/>
  </div>
}

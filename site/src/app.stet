import widgets/dialog
import widgets/toasts
import widgets/tooltips
import ./studio
import ./views/checks { Checks }
import ./views/grid { Grid }
import ./views/keys { press_key }
import ./views/masthead { Masthead }
import ./views/output { Output }
import ./views/side_view { SideView }
import ./views/template { Printout }
import ./views/tools { Palette, Toolbar }

// Undo doesn't outlast the tab, so no other painting replaces someone's own without their consent.
claim before studio.replace_painting(_) {
  studio.has_own_work returned false or dialog.confirm returned true
}

// Just after a crash, a blank card or an example may be standing in for their work.
claim before studio.has_own_work() { studio.wait_for_recovery returned _ }

claim never uses studio.save_step except [
  studio.finish_stroke,
  studio.prop_up,
  studio.trim_back,
  studio.cut_under,
  studio.clear,
  studio.replace_painting,
]

view Page() {
  <div class="page" on.keydown={press_key(event)}>
    <Masthead/>
    <main style.min-height="{grid.held_height}px">
      <section class="easel" aria-label="Painting">
        <Toolbar/>
        <Grid/>
        <Palette/>
        <Checks/>
      </section>
      <Output/>
      <SideView/>
    </main>
    <Printout/>
    <dialog.ConfirmDialog/>
    <toasts.ToastList/>
    <tooltips.Tooltips/>
  </div>
}

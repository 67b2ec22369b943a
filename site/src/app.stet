import widgets/toasts
import widgets/tooltips
import ./views/checks { Checks }
import ./views/grid { Grid }
import ./views/keys { press_key }
import ./views/masthead { Masthead }
import ./views/output { Output }
import ./views/side_view { SideView }
import ./views/template { Printout }
import ./views/tools { Palette, Toolbar }

view Page() {
  <div class="page" on.keydown={press_key(event)}>
    <Masthead/>
    <main>
      <section class="easel" aria-label="Painting">
        <Toolbar/>
        <Grid/>
        <Palette/>
        <Checks/>
      </section>
      <Output/>
      <SideView/>
    </main>
    <Printout/>
    <toasts.ToastList/>
    <tooltips.Tooltips/>
  </div>
}

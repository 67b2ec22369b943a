import widgets/toasts
import ./views/checks { Checks }
import ./views/grid { Grid }
import ./views/masthead { Masthead }
import ./views/output { Output }
import ./views/template { Printout }
import ./views/tools { Palette, Toolbar }

view Page() {
  <div class="page">
    <Masthead/>
    <main>
      <section class="easel" aria-label="Painting">
        <Toolbar/>
        <Grid/>
        <Palette/>
        <Checks/>
      </section>
      <Output/>
    </main>
    <Printout/>
    <toasts.ToastList/>
  </div>
}

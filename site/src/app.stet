import ./views/checks { Checks }
import ./views/grid { Grid }
import ./views/output { Output }
import ./views/tools { Palette, Toolbar }

view Page() {
  <div class="page">
    <header class="masthead">
      <hgroup>
        <h1>"Pop-Up Card Painter"</h1>
        <p>"Paint a building in depths. Cut and fold it from a single sheet."</p>
      </hgroup>
    </header>
    <main>
      <section class="easel" aria-label="Painting">
        <Toolbar/>
        <Grid/>
        <Palette/>
        <Checks/>
      </section>
      <Output/>
    </main>
  </div>
}

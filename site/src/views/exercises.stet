pub view Exercises() {
  <section class="exercises" aria-label="Things to try">
    <article>
      <h2>"Pack and crack"</h2>
      <p>
        "Favor the smaller side, and read the lineup. Its rivals are " <em>"packed"</em>
        " into a few districts that they win by a mile, and " <em>"cracked"</em>
        " across many that they lose by a nose. That's a gerrymander."
      </p>
    </article>
    <article>
      <h2>"Make it backfire"</h2>
      <p>
        "Narrow wins are brittle. Favor black, press Hold fences, and paint black sheep white, one "
        "at a time. How few have to change their minds before the council changes hands?"
      </p>
    </article>
    <article>
      <h2>"Is blind the same as fair?"</h2>
      <p>
        "Two sides and Scattered have the same 60 black votes. Try both, and watch the heap move. "
        "It's only a sample, and leans toward tidy shapes. Which pile would you call fair?"
      </p>
    </article>
  </section>
}

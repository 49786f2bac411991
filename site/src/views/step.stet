// One panel of the working. The style sheet numbers them.
pub view Step(id: HtmlName, title: Str, children: view()) {
  <section class="step panel" id={id}>
    <h2>{title}</h2>
    children()
  </section>
}

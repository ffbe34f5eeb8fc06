import ./map { FieldMap }

view Page() {
  <main>
    <h1>"The Runaway Hay Bale"</h1>
    <FieldMap/>
  </main>
}

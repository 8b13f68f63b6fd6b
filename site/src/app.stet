view Page() {
  <h1>"Two Colors to Every Line"</h1>
}

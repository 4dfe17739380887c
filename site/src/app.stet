import ./views/close_up { CloseUp }

view Page() {
  <main>
    <h1>"The Cat and the Radiator"</h1>
    <CloseUp/>
  </main>
}

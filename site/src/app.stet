import ./river_view { River }

view Page() {
  <main class="dark">
    <header class="masthead"><h1>"Who Watches " <em>"Whom"</em></h1></header>
    <River/>
  </main>
}

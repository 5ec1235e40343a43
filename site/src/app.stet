import ./tank_view { TankView }

view Page() {
  <main class="dark">
    <header><h1>"Living Lines of Light"</h1></header>
    <TankView/>
  </main>
}

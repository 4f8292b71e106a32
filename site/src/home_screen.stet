// The first screen, which lists the pouches that the user may see.
import ../../src/cabinet
import ./layout { Shell }

view Home() at "/" in Shell {
  live pouches = await Server.cabinet.list()

  <h1>"Cabinet"</h1>
  if @pouches.is_empty() { <p class="empty">"No keys have been lodged yet."</p> }
  <ul class="list">
    for pouch in @pouches { <li>{pouch.details.property}</li> }
  </ul>
}

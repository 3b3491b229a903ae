// The first screen.
import ./layout { Shell }

view HomeScreen() at "/" in Shell {
  <h1>"Keys"</h1>
  <p class="empty">"No apartment is empty."</p>
}

// The first screen.
import ./layout { Shell }

view HomeScreen() at "/" in Shell { <h1>"Welcome to the survey"</h1> }

// What a visitor sees.
import icons { Icon }
import ../../share/boxes { Cell }
import ./sign_in { SignInForm }

pub view Welcome() {
  <main class="welcome">
    <div class="stack">
      <Icon name={icons.wheat} class="emblem"/>
      <h1>"Varieties Slipping Away"</h1>
      <p class="muted">
        "A farm survey that finds the crop varieties which few households still grow, whatever each village calls them, so that their seed is collected in time."
      </p>
      <div class="legend">
        for cell in Cell.all {
          <div class="box cell-{cell.name}">
            <h2>{cell.advice}</h2><small>{cell.meaning}</small>
          </div>
        }
      </div>
    </div>
    <SignInForm/>
  </main>
}

// What a visitor sees in place of any screen.
import ./sign_in { SignInForm }
import ./stand_in { StandIn }

pub view Welcome() {
  <div class="welcome">
    <div class="pictures" aria-hidden="true">
      for title in ["Rara à Léogâne", "Konbit", "Combat de coqs"] {
        <svg viewBox="0 0 100 100" preserveAspectRatio="xMidYMid slice">
          <StandIn title={title}/>
        </svg>
      }
    </div>
    <h1>"The painters’ jury"</h1>
    <p class="muted">"Enter your paintings, rank everyone else’s, and share the wall."</p>
    <SignInForm/>
    <p class="muted">"New to the cooperative? Ask the secretary for an invitation."</p>
  </div>
}

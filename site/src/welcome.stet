// What a visitor sees in place of any screen that needs an account.
import icons { Icon }
import ./sign_in { SignInForm }

pub view Welcome() {
  <main class="welcome">
    <div class="pitch dark night">
      <Icon name={icons.moon_star}/>
      <h1>"Would it have woken us?"</h1>
      <p>
        "Replay past alarms against a higher threshold. See the false alarms that it would have saved, beside the real problems that it would have missed."
      </p>
    </div>
    <div class="door"><SignInForm/></div>
  </main>
}

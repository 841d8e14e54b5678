// What a visitor sees: how the app works, and the form to sign in or join.
import icons { Icon }
import ./sign_in { SignInForm }

pub view Welcome() {
  <main class="welcome">
    <p class="masthead"><Icon name={icons.signpost}/>"Same Street"</p>
    <hgroup>
      <h1>"Speak up when your neighbors do."</h1>
      <p>"Dry taps? Garbage left on the curb? Tell your community paper without standing alone."</p>
    </hgroup>
    <SignInForm/>
    <ol class="steps">
      <li>
        <Icon name={icons.pen_line}/>
        <h2>"You write a tip"</h2>
        <p>"Say what went wrong, and how many other households have to agree with you."</p>
      </li>
      <li>
        <Icon name={icons.lock}/>
        <h2>"It stays sealed"</h2>
        <p>
          "Reporters and the editor can't see that it exists. You can change it or withdraw it."
        </p>
      </li>
      <li>
        <Icon name={icons.mail_open}/>
        <h2>"You speak together"</h2>
        <p>"When enough households report the same thing, your tips open at the same moment."</p>
      </li>
    </ol>
  </main>
}

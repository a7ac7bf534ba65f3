// What a visitor sees.
import ./clocks { Clocks }
import ./sign_in { SignInForm }

pub view Welcome() {
  <main>
    <div class="story">
      <Clocks minutes={160}/>
      <h1>"The Extra Time Fund"</h1>
      <p class="lead">
        "Some children need long breaks, or a second try, to get through a haircut. Their families pay the same price as everyone else."
      </p>
      <ol>
        <li>
          <strong>"Stylists take the time,"</strong>
          " and log the extra minutes without naming the child."
        </li>
        <li><strong>"Supporters give"</strong>" to one shared fund."</li>
        <li><strong>"The fund pays"</strong>" for those minutes each month, oldest first."</li>
      </ol>
    </div>
    <SignInForm/>
  </main>
}

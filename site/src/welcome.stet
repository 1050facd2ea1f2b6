// What a visitor sees.
import ./seascape { Seascape }
import ./sign_in { SignInForm }

pub view Welcome() {
  <main class="welcome">
    <Seascape class="pitch" depth={2_000}>
      <h1>"Two scientists, one dive"</h1>
      <p>
        "There are two seats, and only a few hours on the bottom. Mark the tasks that you need, see whose overlap with yours, and agree a plan that gets you both what's essential."
      </p>
    </Seascape>
    <div class="door"><SignInForm/></div>
  </main>
}

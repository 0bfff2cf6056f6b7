// What a visitor sees in place of any screen.
import icons { Icon }
import ../../src/account
import ./layout { app_name }
import ./sign_in { SignInForm }

pub view Welcome() {
  live is_set_up = Server.account.is_set_up()

  <main class="welcome">
    <div class="pitch dark">
      <Icon name={icons.radio_tower}/>
      <h1>{app_name}</h1>
      <p>
        "Our book of possible antenna hosts. It shows whose permission would connect the most shelters that are still cut off."
      </p>
      <Skyline/>
    </div>
    <div class="door">
      <SignInForm/>
      if @is_set_up == false {
        <p class="muted">
          "This server has no coordinator yet. Start it with ADMIN_EMAIL and ADMIN_PASSWORD set."
        </p>
      } else {
        <p class="muted">"New here? Ask your coordinator for an invitation."</p>
      }
    </div>
  </main>
}

// Headquarters reaches a shelter by way of a relay on a tall roof.
view Skyline() {
  <svg class="skyline" viewBox="0 0 400 150" aria-hidden="true">
    <path
      class="buildings"
      d="M0 150V118h18V96h58v30h22v-16h34v22h30V62h20v-8h36v8h20v66h24v-20h36v24h22v-14l30-22 30 22v14h20v18z"
    />
    <path class="masts" d="M47 96V72M200 54V24M350 96V80"/>
    <path class="hops" d="M47 72Q115 14 200 24Q285 16 350 80"/>
    for (x, y) in [(47, 72), (200, 24), (350, 80)] key x { <circle cx={x} cy={y} r="4"/> }
  </svg>
}

// What a visitor sees in place of any screen.
import icons { Icon }
import ./sign_in { SignInForm }

// How many people could repair each made-up service, day by day.
const picture: [(Str, Str)] = [
  ("Payments", "2221100122"),
  ("Search", "2222222112"),
  ("Database", "1100111111"),
  ("Deploys", "2222122222"),
]

pub view Welcome() {
  <main class="flow welcome">
    <div class="halves">
      <div class="stack">
        <p class="name"><Icon name={icons.life_buoy}/>"Who Else Knows This"</p>
        <p class="pitch">"Find the gap before the outage does."</p>
        <p class="muted">
          "See which services would have nobody able to fix them on the days when people are away."
        </p>
        <div class="picture" aria-hidden="true">
          for (service, counts) in picture key service {
            <b>{service}</b>
            for i, count in counts.bytes key i {
              <span class.nobody={count == '0'} class.one={count == '1'}></span>
            }
          }
        </div>
      </div>
      <SignInForm/>
    </div>
  </main>
}

// What a visitor sees.
import ./sign_in { SignInForm }

pub view Welcome() {
  <main class="welcome">
    <div class="stack">
      <div class="paint-chips" aria-hidden="true">
        for i in 0..7 { <span></span> }
      </div>
      <h1>"Pigments Still in Question"</h1>
      <p>
        "Pool the elements that each instrument found in a spot of paint. See which pigments remain possible, and what to test next."
      </p>
    </div>
    <SignInForm/>
  </main>
}

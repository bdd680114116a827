// What a visitor sees until they sign in.
import ../../share/notes { Note }
import ./how_to_play { HowToPlay }
import ./note_forms { Slip }
import ./sign_in { SignInForm }

pub view Welcome() {
  <main class="flow">
    <div class="welcome">
      <div class="stack">
        <h1>"Pace Notes " <span>"by Post"</span></h1>
        <p class="pitch">
          "A rally game for pairs. One of you sees the road, and the other has to drive it."
        </p>
        <div class="stack samples" aria-hidden="true">
          <Slip number={1} note={Note { at: 0, text: "flat out" }}/>
          <Slip number={2} note={Note { at: 300, text: "brake! hairpin left, 40" }}/>
          <Slip number={3} note={Note { at: 700, text: "blind crest, trust me" }}/>
        </div>
      </div>
      <SignInForm/>
    </div>
    <section aria-label="How to play"><HowToPlay/></section>
  </main>
}

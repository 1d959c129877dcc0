// What a visitor sees in place of any screen. It's the same at every address, so a link to a book
// tells them nothing about it.
import ../../share/cover { Cover }
import ./book_cover { BookCover }
import ./sign_in { SignInForm }

pub view Welcome() {
  <main class="welcome">
    <div class="pitch">
      <div class="display" aria-hidden="true">
        <BookCover cover={Cover { title: "Farm Days", cloth: :moss }} byline="Kept by Nana"/>
        <BookCover cover={Cover { title: "Our Family", cloth: :plum }} byline="Kept by Gran"/>
      </div>
      <p class="headline">"The family's stories, in a book that's made for you"</p>
      <p class="muted">
        "Were you invited to read one? Create an account with the address that your invitation came to."
      </p>
    </div>
    <SignInForm/>
  </main>
}

// A closed book, bound in cloth.
import ../../share/cover { Cover }

pub view BookCover(cover: Cover, byline: Str) {
  <div class="cover cloth-{cover.cloth.name}">
    <div class="plate">
      <strong>{cover.title}</strong>
      <small>{byline}</small>
    </div>
  </div>
}

// Where the keeper changes her book's cover, and the time zone in which its surprises open.
import editing { Draft }
import router
import widgets/combobox { Option, SelectField }
import ../../share/cover { Cloth }
import ../../src/books
import ./book_cover { BookCover }
import ./layout { Field, Shell }
import ./search { offers }

view CoverScreen() at "/items/cover" in Shell {
  live saved = await Server.books.settings()
  var draft = Draft.of(@saved)

  <title>"The cover"</title>
  <main class="flow">
    <hgroup>
      <h1>"The cover"</h1><p>"It's the same in every edition, so keep surprises off it."</p>
    </hgroup>
    <div class="bindery">
      <form
        edits={edit @draft}
        key={1}
        on.submit={
          await Server.books.change_settings(form)
          router.push("/items")
        }
      >
        <Field label="Title" value={edit @draft.cover.title} required/>
        <div>
          <label>
            "Dedication (optional)" <textarea value={edit @draft.cover.dedication}></textarea>
          </label>
        </div>
        <fieldset class="cloths">
          <legend>"Cloth"</legend>
          for cloth in Cloth.all {
            <label class="cloth-{cloth.name}">
              <input
                type="radio"
                name="cloth"
                value={cloth.name}
                checked={edit @draft.cover.cloth}
              />
              {cloth.label}
            </label>
          }
        </fieldset>
        <ZoneField zone={edit @draft.zone} saved={@saved.zone else "UTC"}/>
        <footer>
          <button type="button" on.click={router.push("/items")}>"Cancel"</button>
          <button class="primary">"Save"</button>
        </footer>
      </form>
      <BookCover cover={@draft.cover.value() else @saved.cover} byline="Kept by you"/>
    </div>
  </main>
}

fn zone_option(name: Str) -> Option { Option { value: name, label: name.replace("_", " ") } }

view ZoneField(edit zone: Draft<Text?>, saved: Str) {
  var typed = ""
  live names = Server.books.zone_names()
  live found = @names.map(all => all.map(zone_option).filter(it => offers(it.label, @typed)))

  <div>
    <label for="zone">"Surprises open at midnight in"</label>
    <SelectField
      id="zone"
      value={edit @zone}
      options={@found}
      saved={zone_option(saved)}
      on.search={@typed = value}
      required
    />
  </div>
}

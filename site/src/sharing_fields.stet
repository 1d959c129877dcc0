// The parts of the editor that decide who reads an item, and which chapter's title comes with it.
import editing { Draft }
import locale
import unicode
import widgets/combobox { MultiSelect, Option }
import ../../share/chapter { Chapter }
import ../../share/sharing { Audience, Surprise }
import ../../src/family { Member }
import ./search { mentions, offers, spaced_words }
import ./targets { Target }

pub view AudienceFields(edit audience: Draft<Audience>, members: [Member]) {
  <fieldset>
    <legend>"Who may read it?"</legend>
    <label>
      <input type="radio" name="audience" value="keeper_only" checked={edit @audience}/>
      "Only me, for now"
    </label>
    <label>
      <input type="radio" name="audience" value="family" checked={edit @audience}/>
      "The whole family"
    </label>
    <label>
      <input type="radio" name="audience" value="chosen" checked={edit @audience}/>
      "Certain relatives"
    </label>
    if @audience.chosen.is_on() {
      <RelativeBoxes ids={edit @audience.chosen} members={members} purpose="For"/>
    }
  </fieldset>
}

pub view SurpriseFields(edit surprise: Draft<Surprise?>, audience: Audience?, members: [Member]) {
  live kept_from = @surprise.kept_from.value() else []
  live left_out =
    members.filter(member => @kept_from.has(member.id) and audience?.includes(member.id) == false)

  <fieldset>
    <label>
      <input type="checkbox" role="switch" checked={edit @surprise}/>"It's a surprise for someone"
    </label>
    if @surprise.is_on() {
      <RelativeBoxes ids={edit @surprise.kept_from} members={members} purpose="Keep it from"/>
      <div class="nested">
        <label>"Until (optional)" <input type="date" value={edit @surprise.until}/></label>
        <small class="muted">
          "It's kept from them until that day begins. With no day, it waits for you."
        </small>
      </div>
      if not @left_out.is_empty() {
        names = locale.list(@left_out.map(member => Text(member.contact.name)))
        <p class="alert warning">
          "It will never reach {names} unless you also choose them to read it, above."
        </p>
      }
    }
  </fieldset>
}

view RelativeBoxes(edit ids: Draft<List<Text>>, members: [Member], purpose: Str) {
  // Another device may have removed someone who is ticked here, and she has to be able to untick
  // them.
  live removed = (@ids.value() else []).filter(id => not members.any(member => member.id == id))

  <div class="nested boxes">
    for member in members {
      <label>
        <input
          type="checkbox"
          aria-label="{purpose} {member.contact.name}"
          value={member.id}
          checked={edit @ids}
        />
        {member.contact.name}
      </label>
    }
    for id in @removed {
      <label><input type="checkbox" value={id} checked={edit @ids}/>"A removed relative"</label>
    }
    if members.is_empty() {
      <p class="muted">"Add your relatives under Family first."</p>
    }
  </div>
}

pub view ChapterField(edit id: Draft<Text?>, chapters: [Chapter]) {
  // Another tab may have deleted the one that she chose. The server refuses it until she picks
  // again.
  live is_deleted = not @id.text().is_empty() and not chapters.any(it => it.id == @id.text())

  if @is_deleted or not chapters.is_empty() {
    <div>
      <label>
        "Chapter"
        <select value={edit @id}>
          <option value="">"No chapter"</option>
          for it in chapters { <option value={it.id}>{it.title}</option> }
          if @is_deleted { <option value={@id.text()}>"A deleted chapter"</option> }
        </select>
      </label>
      if @is_deleted {
        <small class="danger">"Choose another, or none, before you save."</small>
      }
    </div>
  }
}

// `others` are the book's other items. Any whose title is in `text` is suggested. `on.unpicked`
// hears whether the field has words that she hasn't picked.
pub view ReferenceFields(
  edit ids: Draft<List<Text>>,
  others: [Target],
  text: Str,
  on.unpicked: Bool,
) {
  var typed = ""
  live has_unpicked = not unicode.trim(@typed).is_empty()
  live chosen_ids = @ids.value() else []
  live chosen = @chosen_ids.map(id => Option {
    value: id,
    label: others.first_where(item => item.id == id)?.label() else "A deleted item",
  })

  live found = others
    .filter(item => offers(item.title, @typed))
    .map(item => Option { value: item.id, label: item.label() })
  live words = spaced_words(text)
  live mentioned =
    others.filter(item => not @chosen_ids.has(item.id) and mentions(@words, item.title))

  <div class="references">
    <label for="refers-to">"Does it refer to other items?"</label>

    // Words that she hasn't picked look like a reference and hide nothing, so they stop the form.
    // Enter picks here, and mustn't send it when there's nothing to pick.
    <MultiSelect
      id="refers-to"
      form-part={edit @ids}
      placeholder="Find one by its title"
      chosen={@chosen}
      options={@found}
      form-problem={if @has_unpicked { "Pick an item from the list, or clear this field." }}
      on.keydown={if event.key == "Enter" { event.prevent_default() }}
      on.search={
        @typed = value
        on.unpicked(@has_unpicked)
      }
      on.change={@ids.set(value.map(option => option.value))}
    />
    <small class="muted">"Anyone who can't read those won't see this either."</small>
    for item in @mentioned {
      <p class="alert warning mention">
        <span>"Your words mention “{item.title}”{item.hint}."</span>
        <button
          type="button"
          class="small"
          aria-label="Refer to {item.label()}"
          on.click={@ids.set(@chosen_ids + [item.id])}
        >
          "Mark it"
        </button>
      </p>
    }
  </div>
}

// The parts of the editor that decide who reads an item.
import editing { Draft }
import text_search
import widgets/combobox { MultiSelect, Option }
import ../../share/sharing { Audience, Surprise }
import ../../src/family { Member }
import ../../src/items { Listed }

pub view AudienceFields(edit audience: Draft<Audience>, members: [Member]) {
  <fieldset>
    <legend>"Who may read it?"</legend>
    <label>
      <input type="radio" name="audience" value="keeper_only" checked={edit @audience}/>
      "Only me, for now"
    </label>
    <label>
      <input type="radio" name="audience" value="family" checked={edit @audience}/>
      "The whole family"
    </label>
    <label>
      <input type="radio" name="audience" value="chosen" checked={edit @audience}/>
      "Certain relatives"
    </label>
    if @audience.chosen.is_on() {
      <RelativeBoxes ids={edit @audience.chosen} members={members} purpose="For"/>
    }
  </fieldset>
}

pub view SurpriseFields(edit surprise: Draft<Surprise?>, members: [Member]) {
  <fieldset>
    <label>
      <input type="checkbox" role="switch" checked={edit @surprise}/>"It's a surprise for someone"
    </label>
    if @surprise.is_on() {
      <RelativeBoxes ids={edit @surprise.kept_from} members={members} purpose="Keep it from"/>
      <div class="nested">
        <label>"Until (optional)" <input type="date" value={edit @surprise.until}/></label>
        <small class="muted">
          "It appears in their book on that day. With no day, it waits for you."
        </small>
      </div>
    }
  </fieldset>
}

view RelativeBoxes(edit ids: Draft<List<Text>>, members: [Member], purpose: Str) {
  // Another device may have removed someone who is ticked here, and she has to be able to untick
  // them.
  live removed = (@ids.value() else []).filter(id => not members.any(member => member.id == id))

  <div class="nested boxes">
    for member in members {
      <label>
        <input
          type="checkbox"
          aria-label="{purpose} {member.contact.name}"
          value={member.id}
          checked={edit @ids}
        />
        {member.contact.name}
      </label>
    }
    for id in @removed {
      <label><input type="checkbox" value={id} checked={edit @ids}/>"A removed relative"</label>
    }
    if members.is_empty() {
      <p class="muted">"Add your relatives under Family first."</p>
    }
  </div>
}

// `others` are the book's other items. Any whose title is in `text` is suggested.
pub view ReferenceFields(edit ids: Draft<List<Text>>, others: [Listed], text: Str) {
  var search = ""
  live chosen_ids = @ids.value() else []
  live chosen = @chosen_ids.map(id => Option {
    value: id,
    label: others.first_where(item => item.id == id)?.title else "A deleted item",
  })

  live found = others
    .filter(item => text_search.contains(item.title, @search))
    .map(item => Option { value: item.id, label: item.title })
  live folded_text = text_search.fold(text)
  live mentioned = others.filter(
    item => not @chosen_ids.has(item.id)
      and @folded_text.contains(text_search.fold(item.title.trim()))
  )

  <div class="references">
    <label for="refers-to">"Does it refer to other items?"</label>
    <MultiSelect
      id="refers-to"
      placeholder="Find one by its title"
      chosen={@chosen}
      options={@found}
      on.search={@search = value}
      on.change={@ids.set(value.map(option => option.value))}
    />
    <small class="muted">"Anyone who can't read those won't see this either."</small>
    for item in @mentioned {
      <p class="alert warning mention">
        <span>"Your words mention “{item.title}”."</span>
        <button
          type="button"
          class="small"
          aria-label="Refer to {item.title}"
          on.click={@ids.set(@chosen_ids + [item.id])}
        >
          "Mark it"
        </button>
      </p>
    }
  </div>
}

// Where the keeper sees her book as one of her relatives does, today or on another day.
import icons { Icon }
import locale
import router
import time
import ../../src/editions
import ../../src/family
import ./layout { Shell }
import ./open_book { OpenBook }

fn address(relative_id: Text, day: time.Date?, page: Int) -> Href {
  if day is some(date) {
    "/preview/{relative_id}?day={date}&page={page}#page-{page}"
  } else {
    "/preview/{relative_id}?page={page}#page-{page}"
  }
}

view PreviewScreen(
  relative_id: Text,
  edit day: time.Date? = none,
  page: Int = 0,
) at "/preview/{relative_id}" in Shell {
  live edition = await Server.editions.preview(relative_id, @day)
  live members = await Server.family.list()
  live name = @edition.reader_name else ""
  live when = if @day is some(date) { "will see on {locale.date(date)}" } else { "sees today" }

  <title>"Preview as {@name}"</title>
  <OpenBook
    edition={@edition}
    page={page}
    marks={none}
    link_to={number => address(relative_id, @day, number)}
  >
    <header class="preview-bar">
      <h1><Icon name={icons.eye}/>"What {@name} {@when}"</h1>
      <label>
        "Read as"
        <select value={relative_id} on.change={router.push(address(value, @day, 0))}>
          for member in @members { <option value={member.id}>{member.contact.name}</option> }
        </select>
      </label>
      <label>"On another day" <input type="date" value={edit @day}/></label>
    </header>
  </OpenBook>
}

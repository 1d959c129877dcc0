// A chart of the whole book, with a row for each item and a column for each relative.
import fields
import extra/data_table
import ../../src/family
import ../../src/items
import ./layout { Shell }
import ./readership { Readership }
import ./standings { MissMark, StandingMark }

data Row { id: Text, title: Text, chapter: Text }

Row is fields.Fields

view ChartScreen() at "/who-sees-what" in Shell {
  live outline = await Server.items.outline()
  live members = await Server.family.list()
  live readership = Readership(@outline.items, @members, @outline.today)
  live rows = @outline.items.map(item => Row {
    id: item.id,
    title: item.title,
    chapter: @outline.chapters.first_where(it => it.id == item.chapter_id)?.title else "",
  })

  live columns = [data_table.column("title", "Item", sortable: false, cell_class: "wrap")]
    + [data_table.column("chapter", "Chapter", sortable: false, cell_class: "wrap")].filter(
      _ => not @outline.chapters.is_empty()
    )
    + @members.map(member => data_table.column(member.id, member.contact.name, has_data: false))
  live table = data_table.table(@rows, row => row.id, @columns)

  <title>"Who sees what"</title>
  <main class="flow">
    <hgroup>
      <h1>"Who sees what"</h1>
      <p>"Your whole book as it stands today. Only you can see this chart."</p>
    </hgroup>
    <data_table.DataTable
      table={@table}
      label="Who sees what"
      class="pin-first"
      empty="You haven't written anything yet."
    >
      view cell(row, field) {
        item = @outline.items.first_where(it => it.id == row.id) else return
        if @readership.shares.first_where(it => it.id == field) is some(share) {
          <StandingMark standing={@readership.standing(item, share)}/>
          if share.missed.get(item.id) is some(obstacle) {
            <MissMark warning={@readership.warning(item, share.name, obstacle)}/>
          }
        } else if field == "chapter" {
          if row.chapter.is_empty() { <span class="muted">"None"</span> } else { {row.chapter} }
        } else {
          <a href="/items/{item.id}">{item.title}</a>
        }
      }
    </data_table.DataTable>
  </main>
}

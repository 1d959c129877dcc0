// The keeper's list of the relatives who read her book.
import avatar { Avatar }
import fields
import icons { Icon }
import extra/data_table
import widgets/toasts
import ../../src/family { Member }
import ../../src/invitations
import ./layout { Shell }
import ./relative_dialogs { AddRelative, EditRelative }

data Row { id: Text, name: Text, email: Text }

Row is fields.Fields

fn Row.new(member: Member) -> Row {
  email = if member.contact.email is some(address) { "{address}" } else { "" }
  Row { id: member.id, name: member.contact.name, email }
}

view FamilyScreen() at "/family" in Shell {
  live members = await Server.family.list()
  live columns = [
    data_table.column("name", "Relative"),
    data_table.column("email", "Signs in as"),
    data_table.column("buttons", "Their edition", width: 310, has_data: false),
  ]
  live table =
    data_table.table(@members.map(member => Row(member)), row => row.id, @columns, is_paged: false)
  var is_adding = false
  var editing_id: Text? = none

  <title>"Family"</title>
  <main class="flow">
    <header>
      <hgroup>
        <h1>"Family"</h1>
        <p>"Each relative gets an edition of their own, with only what's meant for them."</p>
      </hgroup>
      <button class="primary" on.click={@is_adding = true}>
        <Icon name={icons.user_plus}/>"Add a relative"
      </button>
    </header>
    <data_table.Table table={@table} label="Relatives" empty="Nobody else reads your book yet.">
      view cell(row, field) {
        match field {
          "name" => <span class="person"><Avatar name={row.name}/><b>{row.name}</b></span>
          "email" if row.email.is_empty() => <span class="muted">"No address yet"</span>
          "buttons" => <RowButtons row={row} on.change={@editing_id = row.id}/>
          else => "{@table.cell_text(row, field)}"
        }
      }
    </data_table.Table>
  </main>
  if @is_adding { <AddRelative on.close={@is_adding = false}/> }
  if @members.first_where(member => member.id == @editing_id) is some(member) {
    <EditRelative key={member.id} member={member} on.close={@editing_id = none}/>
  }
}

view RowButtons(row: Row, on.change) {
  fn invite() {
    await Server.invitations.send(row.id)
    toasts.show("An invitation is on its way to {row.email}.", kind: :success)
  }

  <div class="row actions">
    if not row.email.is_empty() {
      <button class="small" aria-label="Invite {row.name}" on.click={await invite()}>
        <Icon name={icons.mail}/>"Invite"
      </button>
    }
    <a class="button small" href="/preview/{row.id}" aria-label="Preview as {row.name}">
      <Icon name={icons.eye}/>"Preview"
    </a>
    <button class="small" aria-label="Edit {row.name}" on.click={on.change()}>"Edit"</button>
  </div>
}

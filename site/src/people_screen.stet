// Everyone's accounts. For a client or a checker the query is refused, and they get the error page.
import icons { Icon }
import extra/data_table
import ../../src/account
import ../../src/people { Person }
import ./layout { Shell }
import ./people_forms { InviteDialog, PersonMenu, RenameDialog }

view PeopleScreen() at "/people" in Shell {
  live everyone = await Server.people.list()
  live me = await Server.account.me()
  live is_manager = @me.may.has(:manage_office)
  live columns = [
    data_table.column("name", "Name"),
    data_table.column("email", "Email"),
    data_table.column("role", "Role", filter: true),
    data_table.actions_column("Actions"),
  ]
  live table = data_table.table(@everyone, person => person.id, @columns, default_sort: "name")
  var is_inviting = false
  var renaming_id: Text? = none

  <title>"People"</title>
  <header>
    <hgroup>
      <h1>"People"</h1><p>"The office and its clients. Everyone joins by invitation."</p>
    </hgroup>
    <button class="primary" on.click={@is_inviting = true}>
      <Icon name={icons.user_plus}/>"Invite someone"
    </button>
  </header>
  <div class="row">
    <data_table.Search table={@table}/>
    <data_table.Filter table={@table} field="role"/>
  </div>
  <data_table.Table table={@table} label="Accounts">
    view cell(person, field) {
      match field {
        "name" => <Name person={person}/>
        "actions" => <PersonMenu
          person={person}
          is_manager={@is_manager}
          on.rename={@renaming_id = person.id}
        />
        else => "{@table.cell_text(person, field)}"
      }
    }
  </data_table.Table>
  <data_table.Footer table={@table}/>
  if @is_inviting {
    <InviteDialog is_manager={@is_manager} on.close={@is_inviting = false}/>
  }
  if @everyone.first_where(person => person.id == @renaming_id) is some(person) {
    <RenameDialog person={person} on.close={@renaming_id = none}/>
  }
}

view Name(person: Person) {
  "{person.name} "
  if person.is_disabled {
    <span class="badge warning">"Disabled"</span>
  } else if person.is_invited {
    <span class="badge">"Invited"</span>
  }
}

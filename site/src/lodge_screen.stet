// Taking in a client's key, and sealing it in a new pouch.
import router
import text_search
import widgets/combobox
import widgets/dialog
import widgets/toasts
import ../../src/cabinet { Details }
import ../../src/logbook
import ../../src/people { Person }
import ./layout { Field, FormButtons, Shell }
import ./seal_fields { SealField, read_seal }

view LodgeScreen() at "/lodge" in Shell {
  live everyone = await Server.people.list()
  live clients = @everyone.filter(person => person.role is :client and not person.is_disabled)

  <title>"Lodge a key"</title>
  <hgroup>
    <h1>"Lodge a key"</h1>
    <p>"Put the key in a pouch, seal it, and hang it in the cabinet."</p>
  </hgroup>
  if @clients.is_empty() {
    <p class="empty">
      "A key belongs to a client, and there are none yet. " <a href="/people">"Invite one"</a>
    </p>
  } else {
    <LodgeForm clients={@clients}/>
  }
}

view LodgeForm(clients: List<Person>) {
  var search = ""
  live options =
    clients.map(it => combobox.Option { value: it.id, label: "{it.name} ({it.email})" })
  live matches = @options.filter(option => text_search.contains(option.label, @search))

  action lodge(client_id: Text, details: Details, fitted: Text) {
    skip if running

    seal = read_seal(fitted, "fitted")
    client = @options.first_where(option => option.value == client_id)?.label else "The client"
    detail = "{client} will be able to read its history. The seal and the client can't be changed."
    if not await dialog.confirm(
      "Lodge this key under seal {seal}?",
      detail: detail,
      accept: "Lodge it",
      decline: "Go back",
    ) {
      return
    }

    _ = await Server.logbook.lodge(client_id, details, seal)
    toasts.show("The key is lodged on hook {details.hook}.", kind: :success)
    router.push("/")
  }

  <form class="card short-form" on.submit={lodge(form)}>
    <div>
      <label>
        "Client"
        <combobox.SearchableSelect
          name="client_id"
          aria-label="Client"
          options={@matches}
          on.search={@search = value}
          placeholder="Search by name"
          required
        />
      </label>
    </div>
    <Field label="Property" name="property" required autocomplete="off"/>
    <Field
      label="What's in the pouch"
      name="contents"
      placeholder="Front door key and alarm fob"
      autocomplete="off"
    />
    <Field label="Hook" name="hook" required placeholder="A12" autocomplete="off"/>
    <SealField label="Seal" name="fitted" hint="Each number can only ever be fitted once."/>
    <FormButtons submit="Lodge key" on.cancel={router.push("/")}/>
  </form>
}

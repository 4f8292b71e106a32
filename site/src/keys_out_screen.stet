// The office's list of the keys that are signed out.
import fields
import icons { Icon }
import locale
import extra/data_table { Query }
import ../../src/cabinet { Loan, Summary }
import ./layout { Shell }
import ./marks { HookTag, StandingBadge }

data KeyOut { pouch: Summary, loan: Loan }

KeyOut is fields.Fields

view KeysOutScreen(edit search: Text = "") at "/out" in Shell {
  live pouches = await Server.cabinet.keys_out()
  live rows = @pouches.filter_map(pouch => KeyOut { pouch, loan: try pouch.loan })
  live columns = [
    data_table.column(
      "pouch.details.hook",
      "Hook",
      sortable: false,
      cell_class: "card-top",
      searchable: false,
    ),
    data_table.column(
      "pouch.details.property",
      "Property",
      sortable: false,
      cell_class: "wrap",
      searchable: false,
    ),
    data_table.column("loan.holder", "Holder", sortable: false, cell_class: "wrap"),
    data_table.column(
      "loan.signed_out_by",
      "Signed out by",
      sortable: false,
      cell_class: "wrap",
      searchable: false,
    ),
    data_table.column(
      "loan.due",
      "Due back",
      sortable: false,
      cell_class: "wrap",
      searchable: false,
    ),
  ]

  // All the rows are on one page, so that a printout has them all.
  live query = Query { search: @search, page_size: max(1, @rows.size) }
  live table =
    data_table.table(@rows, row => row.pouch.id, @columns, @query, on.query: @search = value.search)

  <title>"Keys out"</title>
  <header>
    <hgroup>
      <h1>"Keys out"</h1>
      <p>
        "{@rows.size.with_noun("key is", "keys are")} signed out. "
        if @search.is_blank() {
          "The earliest due is first."
        } else {
          "These are the ones whose holder matches “{@search.trim()}”."
        }
      </p>
    </hgroup>
    <button class="ghost wide-only screen-only" on.click={Window.print()}>
      <Icon name={icons.printer}/>"Print"
    </button>
  </header>
  <div class="stack">
    <div class="row screen-only"><data_table.Search table={@table} label="Search by holder"/></div>
    <data_table.Table
      table={@table}
      label="Keys out"
      empty="Nobody has a key on loan."
      cell={Cell}
    />
  </div>
}

view Cell(row: KeyOut, field: Text) {
  KeyOut { pouch, loan } = row

  match field {
    "pouch.details.hook" => <HookTag hook={pouch.details.hook}/>
    "pouch.details.property" => <a class="row-link" href="/pouches/{pouch.id}">
      {pouch.details.property}
    </a>
    "loan.holder" => <span class="name">{loan.holder}</span>
    "loan.signed_out_by" => <span class="name">{loan.signed_out_by}</span>
    else => {
      <span>
        {locale.date_time(loan.due)}
        if pouch.standing is :overdue { " " <StandingBadge standing={:overdue}/> }
      </span>
    }
  }
}

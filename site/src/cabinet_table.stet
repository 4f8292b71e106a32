// The office's table of pouches, to search, sort and filter.
import extra/data_table { FilterOption }
import ../../src/cabinet { Standing, Summary }
import ./marks { HookTag, LastChecked, StandingBadge }

pub view CabinetTable(pouches: List<Summary>) {
  live standings =
    Standing.all.map(it => FilterOption { value: it.name, label: marks.standing_label(it) })
  live columns = [
    data_table.column("details.property", "Property", cell_class: "wrap"),
    data_table.column("details.hook", "Hook", cell_class: "card-top"),
    data_table.column("client", "Client"),
    data_table.column("standing", "Status", options: @standings),
    data_table.column("last_checked", "Last checked"),
  ]
  live held_first = pouches.sorted_by(pouch => not pouch.is_log_open)
  live table = data_table.table(@held_first, pouch => pouch.id, @columns)

  <div class="stack">
    <div class="row">
      <data_table.Search table={@table}/>
      <data_table.Filter table={@table} field="standing"/>
    </div>
    <data_table.Table table={@table} label="Pouches" cell={Cell}/>
    <data_table.Footer table={@table}/>
  </div>
}

view Cell(pouch: Summary, field: Text) {
  match field {
    "details.property" => <a class="row-link" href="/pouches/{pouch.id}">
      {pouch.details.property}
    </a>
    "details.hook" => if pouch.is_log_open { <HookTag hook={pouch.details.hook}/> }
    "client" => "{pouch.client}"
    "standing" => <StandingBadge standing={pouch.standing}/>
    else => <LastChecked pouch={pouch}/>
  }
}

// A sheet that compares the packs, and accounts for all the meat.
import extra/data_table
import widgets/dialog
import ../roster { PackId }
import ../session
import ../viewpoint
import ./heading { Heading }
import ./swatch { Swatch }

pub view Standings(on.close) {
  live columns = [
    data_table.column("name", "Pack"),
    data_table.column("wolves", "Wolves"),
    data_table.column("land", "Land"),
    data_table.column("kills", "Kills"),
    data_table.column("stored", "Meat"),
  ]
  live table = data_table.table(
    session.report.standings,
    row => row.name,
    @columns,
    default_sort: "name",
    is_paged: false,
  )

  fn visit(pack: PackId) {
    viewpoint.follow(:one_of(pack))
    on.close()
  }

  <dialog.Sheet side={:right} class="standings" aria-label="The packs" on.close={on.close()}>
    <Heading title="The packs" on.close={on.close()}/>
    <data_table.Table table={@table} label="Packs" cards={false}>
      view cell(row, field) {
        match field {
          "name" => <button class="link" on.click={visit(row.pack)}>
            <Swatch pack={row.pack}/>{row.name}
          </button>
          "land" => "{row.land.to_fixed(1)}%"
          else => "{@table.cell_text(row, field)}"
        }
      }
    </data_table.Table>
    <h3>"Where every portion of meat is"</h3>
    <dl class="ledger">
      for line in session.report.ledger {
        <dt>{line.label}</dt><dd class="number">{line.portions.with_commas()}</dd>
      }
    </dl>
  </dialog.Sheet>
}

// The Flocks screen, which lists the whole book.
import fields
import icons { Icon }
import locale
import router
import time { Date }
import extra/data_table
import widgets/dialog
import ../calendar
import ../farm
import ../layout { Layout }
import ../rules/flock { Flock }
import ../words
import ./backup { BackupPanel, UnreadablePanel }

// There's no weight here, since flocks that left at different ages mustn't be compared.
data FlockRow { id: Int, name: Text, placed_on: Date, placed: Int, stage: Text, leftover: Int? }
FlockRow is fields.Fields

pub view Flocks() at "/flocks" in Layout {
  live rows = farm.book.newest_first().map(id => row_for(id, farm.book.flocks[id], calendar.today))
  live columns = [
    data_table.column("name", "Flock"),
    data_table.column("placed_on", "Placed on"),
    data_table.column("placed", "Birds placed"),
    data_table.column("stage", "Stage", sortable: false),
    data_table.column("leftover", "Feed left over"),
    data_table.actions_column("Delete"),
  ]
  live table = data_table.table(@rows, row => "{row.id}", @columns)

  <title>"Flocks"</title>
  <header>
    <hgroup>
      <h1>"Flocks"</h1><p>"Open one to read its pages, or to compare it with those before it."</p>
    </hgroup>
    <a class="button primary" href="/new"><Icon name={icons.plus}/>"Start a flock"</a>
  </header>
  <section class="panel flocks">
    <data_table.Table table={@table} label="Flocks">
      view cell(row, field) {
        match field {
          "name" => <button class="link" on.click={open(row.id)}>{row.name}</button>
          "placed_on" => "{locale.date(row.placed_on)}"
          "placed" => "{row.placed.with_commas()}"
          "leftover" => if row.leftover is some(pounds) { "{words.pounds(pounds)}" }
          "actions" => if not farm.is_sample { <DeleteButton id={row.id} name={row.name}/> }
          else => "{@table.cell_text(row, field)}"
        }
      }
    </data_table.Table>
    if @table.page_count > 1 { <data_table.Footer table={@table}/> }
  </section>
  <BackupPanel/>
  <UnreadablePanel/>
}

fn row_for(id: Int, flock: Flock, today: Date) -> FlockRow {
  FlockRow {
    id,
    name: flock.setup.name,
    placed_on: flock.setup.placed_on,
    placed: flock.setup.placed,
    stage: words.stage(flock, today),
    leftover: flock.pickup?.leftover,
  }
}

fn open(id: Int) {
  farm.choose_flock(id)
  router.push("/")
}

view DeleteButton(id: Int, name: Text) {
  <button class="icon ghost" aria-label="Delete {name}" on.click={delete(id, name)}>
    <Icon name={icons.trash_2}/>
  </button>
}

action delete(id: Int, name: Text) {
  skip if running

  detail = "Its whole log goes with it, and later flocks won't be compared with it."
  if await dialog.confirm(
    "Delete {name}?",
    detail: detail,
    accept: "Delete",
    is_destructive: true,
  ) {
    farm.delete_flock(id)
  }
}

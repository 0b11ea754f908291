// The dialog with a breed's record and last trials, and the table in which a report is shown.
import fields
import icons { Icon }
import extra/data_table
import widgets/dialog { Dialog }
import ./bench
import ./body { Pose }
import ./dialogs
import ./game
import ./log_rules { most_lines }
import ./orders { order_for }
import ./report { Report, Tally, trial_size }
import ./saves

pub view LogDialog(on.close) {
  live lines = saves.lines_of(game.breed)

  <Dialog class="log" aria-label="Log" on.close={on.close()}>
    <div class="stack">
      <Heading title="{game.order.title}'s log" on.close={on.close()}/>
      <h3>"Record"</h3>
      if saves.record_of(game.breed) is some(best) {
        <ul class="list pinned"><Line found={best.report} on.fit={on.close()}/></ul>
      } else {
        <p class="muted">"None yet. It takes a trial with a correct toy and no wrong one."</p>
      }
      <h3>"Last {most_lines} trials"</h3>
      if @lines.is_empty() {
        <p class="muted">"None yet. Trial tries your setup on {trial_size} toys."</p>
      } else {
        <ul class="list lines">
          for line in @lines { <Line found={line.report} on.fit={on.close()}/> }
        </ul>
      }
    </div>
  </Dialog>
}

view Heading(title: Str, on.close) {
  <div class="row">
    <h2>{title}</h2>
    <button class="ghost end" autofocus on.click={on.close()}>"Close"</button>
  </div>
}

view Line(found: Report, on.fit) {
  <li>
    <button class="plain line" aria-haspopup="dialog" on.click={dialogs.open_report(found)}>
      <b>"{found.summary()} "<Icon name={icons.chevron_right}/></b>
      <small>{describe_setup(found)}</small>
    </button>
    <button
      class="small fit"
      on.click={
        bench.fit(found.setup())
        on.fit()
      }
    >
      "Fit this"
    </button>
  </li>
}

fn describe_setup(found: Report) -> Text {
  parts =
    found.obstacles.map(obstacle => "{obstacle.kind.title} {obstacle.size} mm at {obstacle.at}")
  track = if parts.is_empty() { "Bare track" } else { parts.join(", ") }
  "{track} · Feed: {found.feed.label}"
}

// `figures` has one for each of the table's columns after the first.
data Row { fed_as: Text, figures: List<Int> }
Row is fields.Fields

fn Row.new(fed_as: Str, tally: Tally) -> Row {
  falls = tally.fell_at.map(count => Int(count))
  Row { fed_as, figures: [Int(tally.correct), tally.wrong] + falls + [Int(tally.fell_elsewhere)] }
}

// A figure's column is named by its position among them.
fn columns_for(found: Report) -> List<data_table.Column> {
  var labels: List<Text> = ["Correct", "Wrong"]
  for obstacle in found.obstacles { labels.push("Fell at {obstacle.kind.name} ({obstacle.at})") }
  labels.push("Fell elsewhere")

  var columns: List<data_table.Column> = [data_table.column("fed_as", "Fed as", sortable: false)]
  for i, label in labels {
    columns.push(data_table.column("{i}", label, numeric: true, has_data: false))
  }

  columns
}

pub view ReportDialog(found: Report, on.close) {
  live rows =
    Pose.all.map(pose => Row(pose.label, found.row(pose))) + [Row("Total", found.totals())]
  live columns = columns_for(found)
  live table = data_table.table(@rows, row => row.fed_as, @columns)

  <Dialog class="report" aria-label="Report" on.close={on.close()}>
    <div class="stack">
      <Heading title="{order_for(found.breed).title}'s trial" on.close={on.close()}/>
      <p class="muted">{describe_setup(found)}</p>
      <p class="verdict">
        <b>"{found.shown_rate()}"</b>
        " correct toys a minute, over {(F64(found.milliseconds) / 1000.0).to_fixed(1)} s. "
        if found.is_clean() { "It's clean." } else { "It isn't clean." }
      </p>
      <data_table.Table table={@table} label="What became of the toys" cards={false}>
        view cell(row, field) {
          if field.to_int() is some(i) { "{row.figures[i]}" } else { {row.fed_as} }
        }
      </data_table.Table>
    </div>
  </Dialog>
}

// Importing a pager's history: choosing a file, reading its preview, and confirming it.
import calls { Seen }
import fields
import locale
import page { Files }
import uploads
import extra/data_table { Column }
import widgets/toasts
import ../../share/import_limits { most_bytes, most_rows, too_large }
import ../../src/import_plan { Gain, KeptOut, Preview, Remark }
import ../../src/imports
import ./layout { Shell }
import ./own_imports { OwnImports }
import ./tables { PagedTable }

const example = """
  alert,fired_at,peak,label,woke,note
  CPU,2026-03-01T03:00:00Z,82,false,yes,
  CPU,2026-03-02T04:00:00+01:00,85,,,"Backup, again"
  CPU,2026-03-04T03:00:00Z,88,real,yes,Memory leak
  """

// The text is kept, so that what's imported is what was previewed, even if the file is edited.
data Chosen { name: Text, text: Text, preview: Preview }

view ImportScreen() at "/import" in Shell {
  live own_imports = await Server.imports.mine()

  // This doesn't follow the notebook, so a preview never changes unannounced.
  var chosen: Chosen? = none
  var refusal: Text? = none

  action choose(files: List<File>) {
    restart if running

    file = files.first() else return
    (@chosen, @refusal) = (none, none)
    await show_preview(Files.name(file), await text_of(file)) catch e { @refusal = e.message }
  }

  fn show_preview(name: Text, text: Text) {
    preview = await Server.imports.preview(text)
    @chosen = Chosen { name, text, preview }
  }

  fn confirm(file: Chosen) {
    // allow(unchecked-edit): This is the preview that's drawn.
    seen = Seen.of(file.preview)
    _ = await Server.imports.confirm(seen, file.name, file.text) catch e {
      if e.code == "changed_elsewhere" { await show_preview(file.name, file.text) }
      @refusal = e.message
      return
    }

    (@chosen, @refusal) = (none, none)
    toasts.show("Imported {contents_of(file.preview)}.", kind: :success)
  }

  <title>"Import alarms"</title>
  <header>
    <hgroup>
      <h1>"Import alarms"</h1>
      <p>
        "Bring in your pager's history, or labels for it. You'll see a preview before anything is saved."
      </p>
    </hgroup>
    <a class="button ghost" href="/unlabelled">"Label alarms"</a>
  </header>
  <uploads.DropZone class="empty" on.files={choose(value)}>
    <uploads.FileButton
      accept=".csv,text/csv"
      multiple={false}
      disabled={choose.running}
      on.files={choose(value)}
    >
      "Choose a CSV file"
    </uploads.FileButton>
    <small>"Or drop one here. It can have up to {most_rows.with_commas()} rows and 5 MB."</small>
  </uploads.DropZone>
  if @refusal is some(reason) { <p class="alert danger" role="alert">{reason}</p> }
  if @chosen is some(file) {
    <section class="preview">
      <header>
        <h2>"A preview of {file.name}"</h2>
        if file.preview.refusal is none {
          <button class="primary" on.click={await confirm(file)}>
            "Import {contents_of(file.preview)}"
          </button>
        }
      </header>
      if file.preview.refusal is some(reason) {
        <p class="alert warning" role="status">{reason}</p>
      }
      <PreviewTables preview={file.preview}/>
    </section>
  } else {
    <FileGuide/>
  }
  if not @own_imports.is_empty() { <OwnImports listed={@own_imports}/> }
}

fn text_of(file: File) -> Text {
  if Files.size(file) > most_bytes { fail calls.invalid(too_large) }
  await Files.read_text(file)
    else fail calls.invalid("That file can't be read as UTF-8. In Excel, save it as CSV UTF-8.")
}

fn contents_of(preview: Preview) -> Text {
  (added, labelled) = (preview.gains.sum(gain => gain.alarms), preview.labellings.size)
  (alarms, labels) = (added.with_noun("alarm", "alarms"), labelled.with_noun("label", "labels"))
  if labelled == 0 { alarms } else if added == 0 { labels } else { "{alarms} and {labels}" }
}

view FileGuide() {
  <div class="card stack">
    <pre class="example" tabindex="0" aria-label="An example file">{example}</pre>
    <dl class="facts">
      <dt><code>"alert"</code></dt>
      <dd>"The name of an alert that's in use. Other rows are skipped."</dd>
      <dt><code>"fired_at"</code></dt>
      <dd>"When it fired, in ISO 8601 with Z or an offset."</dd>
      <dt><code>"peak"</code></dt>
      <dd>"The highest reading, as a plain number."</dd>
      <dt><code>"label"</code></dt>
      <dd>"Optional: real, false, or empty for anyone to label later."</dd>
      <dt><code>"woke"</code></dt>
      <dd>"Optional: yes, no, or empty for no."</dd>
      <dt><code>"note"</code></dt>
      <dd>"Optional: what happened."</dd>
    </dl>
    <p class="muted">
      "The columns can be in any order, and others are ignored. Excel's CSV UTF-8 works."
    </p>
    <h2>"Labelling alarms that are already here"</h2>
    <p>
      "Fill in or fix the label column, and import the file again. A row with an alarm's alert and very time sets that alarm's label, and so does one with the time that it was imported with, if that has since been corrected. Of several rows for one alarm, only the first counts."
    </p>
    <ul>
      <li>
        "A first label puts the alarm in your name, and takes the row's " <code>"woke"</code>
        " and " <code>"note"</code> " too, unless they're empty."
      </li>
      <li>
        "A changed label marks the alarm as relabelled, and takes nothing else. You can only change one that's in your name."
      </li>
      <li>"The reading is never taken, and a row that changes nothing is skipped."</li>
    </ul>
  </div>
}

// ## The preview

view PreviewTables(preview: Preview) {
  live changes = changed_labels(preview)

  Preview { gains, kept_out, mistakes, skipped, .. } = preview
  other = if kept_out.is_empty() { "" } else { "other " }

  if not gains.is_empty() { <GainsTable gains={gains}/> }
  if not kept_out.is_empty() { <KeptOutProblems problems={kept_out}/> }
  if not @changes.is_empty() { <ChangedLabels changes={@changes}/> }
  if not mistakes.is_empty() {
    <Remarks
      class="mistakes"
      title={mistakes.size.with_noun("mistake", "mistakes")}
      remarks={mistakes}
    />
  }
  if not skipped.is_empty() {
    <Remarks
      class="skipped"
      title={skipped.size.with_noun("{other}row is skipped", "{other}rows are skipped")}
      remarks={skipped}
    />
  }
}

view GainsTable(gains: List<Gain>) {
  live columns = [
    data_table.column("alert", "Alert"),
    data_table.column("alarms", "New alarms"),
    data_table.column("unlabelled", "Of those, unlabelled"),
    data_table.column("first_labels", "First labels"),
    data_table.column("changed_labels", "Changed labels"),
  ]
  live table = data_table.table(gains, gain => gain.alert_id, @columns)

  <PagedTable table={@table} label="What each alert would gain" class="gains">
    view cell(gain, field) {
      "{@table.cell_text(gain, field)}"
      if field == "alert" and not gain.fits {
        " " <span class="badge danger">"Past its limit"</span>
      }
    }
  </PagedTable>
}

// Some of the file's rows, under a heading and any children. Each has a field `line`, which comes
// before `columns`. `cell` is given a row, a field, and the text that it would otherwise show.
view RowsByLine<T: fields.Fields + Owned + Copy>(
  title: Str,
  rows: List<T>,
  line_of: fn(T) -> Int,
  columns: List<Column>,
  cell: view(T, Text, Text) = view(_, _, text) { "{text}" },
  children: view(),
  ...div,
) {
  live all_columns = [data_table.column("line", "Line", width: 90)] + columns
  live table = data_table.table(rows, row => "{line_of(row)}", @all_columns)

  <div class="stack" ...>
    <h3>{title}</h3>
    children()
    <PagedTable table={@table} label={title}>
      view cell(row, field) { cell(row, field, @table.cell_text(row, field)) }
    </PagedTable>
  </div>
}

view KeptOutProblems(problems: List<KeptOut>) {
  <RowsByLine
    class="kept-out"
    title={problems.size.with_noun("real problem is kept out", "real problems are kept out")}
    rows={problems}
    line_of={it => it.line}
    columns={[
      data_table.column("alert", "Alert"),
      data_table.column("fired_at", "False alarm at"),
      data_table.column("logged_by", "Logged by"),
    ]}
  >
    <p class="alert warning">
      "The file has a real problem where the notebook has a false alarm. Such a row is skipped, so no proposal will count it as missed. If the file is right, whoever logged the false alarm can relabel it."
    </p>
    view cell(problem, field, text) {
      if field == "fired_at" { "{locale.date_time(problem.fired_at)}" } else { "{text}" }
    }
  </RowsByLine>
}

data ChangedLabel { line: Int, alert: Text, from: Text, to: Text }

ChangedLabel is fields.Fields

fn changed_labels(preview: Preview) -> List<ChangedLabel> {
  names = Map.of(preview.gains, gain => (gain.alert_id, gain.alert))
  preview.labellings.filter(it => not it.is_first()).map(it => ChangedLabel {
    line: it.line,
    alert: names.get(it.alert_id) else panic("each label is counted for its alert"),
    from: it.was.title,
    to: it.label.title,
  })
}

view ChangedLabels(changes: List<ChangedLabel>) {
  <RowsByLine
    class="changed"
    title={changes.size.with_noun("label would change", "labels would change")}
    rows={changes}
    line_of={it => it.line}
    columns={[
      data_table.column("alert", "Alert"),
      data_table.column("from", "From"),
      data_table.column("to", "To"),
    ]}
  />
}

view Remarks(title: Str, remarks: List<Remark>, ...RowsByLine) {
  <RowsByLine
    title={title}
    rows={remarks}
    line_of={it => it.line}
    columns={[data_table.column("reason", "Why", cell_class: "wrap")]}
    ...
  />
}

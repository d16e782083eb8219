// Words the results: a summary for people, and a table with a row for every photograph.
import csv
import unicode
import ./fates { Fate }
import ./ledger { Id }
import ./links { Obstacle, WeakLink }
import ./planner { Planner }
import ./survey { Photo, Survey }
import ./tool

pub data Report {
  summary: Text,
  photographs_csv: Text,
  models: Set<Id>,  // The jobs whose models it lists.
  rows: ProofOnly<List<List<Text>>>,
}

pub fn write(site: Survey, plan: Planner) -> Report {
  proved require identical(site, plan.site)
  claim never panics
  claim are_true(result.rows, site, plan) and spells(result.photographs_csv, result.rows)

  // The models are pieces, and include each one that a photograph is listed under.
  claim every id in result.models { plan.ledger.pieces.has(id) }
  claim every photo: Photo, id: Id {
    if photo < site.size()
        and fates.is_true(site, plan.ledger.pieces, plan.misses, photo, :placed(id)) {
      result.models.has(id)
    }
  }

  all_fates = plan.fates(site)
  models = rank_models(plan, all_fates)
  sections: List<Text> = [
    if plan.is_finished { "" } else { "The run was stopped before it finished.\n" },
    totals(site, all_fates, models.size),
    model_table(plan, models),
    link_table(site, links.find(site, plan, all_fates), models),
    left_out(all_fates),
  ]
  rows = photograph_rows(site, all_fates, models)
  Report {
    rows: proof_only(rows),
    summary: sections.filter(section => not section.is_empty()).join("\n"),
    photographs_csv: spreadsheet(rows),
    models,
  }
}

// The pieces that are some photograph's home, largest first. Any other adds nothing to these.
fn rank_models(plan: Planner, all_fates: [Fate]) -> Set<Id> {
  proved require fates.agree_with(plan.ledger.pieces, all_fates)
  claim never panics
  claim every id: Id { result.has(id) == all_fates.has(:placed(id)) }

  homes = Set.of(all_fates.filter_map(fate => if fate is :placed(id) { id } else { none }))
  Set.of(homes.keys().sorted_by(id => -plan.size_of(id)))
}

fn model_number(models: Set<Id>, id: Id) -> Int {
  1 + (models.position(id) else panic("every home is ranked"))
}

fn totals(site: Survey, all_fates: [Fate], model_count: Size) -> Text {
  placed = all_fates.count(fate => fate is :placed(_))
  photos = site.size().with_noun("photograph", "photographs")
  var text =
    "Placed {placed.with_commas()} of {photos} in {model_count.with_noun("model", "models")}.\n"
  if site.overlaps_across_stages > 0 {
    ignored = site.overlaps_across_stages.with_noun("overlap", "overlaps")
    text.add("Ignored {ignored} between different stages.\n")
  }

  text
}

fn model_table(plan: Planner, models: Set<Id>) -> Text {
  proved require every id in models { plan.ledger.pieces.has(id) }
  claim never panics

  if models.is_empty() { return "" }
  var rows: List<List<Text>> = [["Model", "Stage", "Photographs", "Folder"]]
  for id in models {
    piece = plan.ledger.pieces[id]
    rows.push([
      "{model_number(models, id)}",
      piece.stage,
      "{piece.photos.size}",
      tool.model_folder(id),
    ])
  }

  unicode.format_table(rows, [:right, :left, :right])
}

fn link_table(site: Survey, weak_links: [WeakLink], models: Set<Id>) -> Text {
  proved require every link in weak_links {
    models.has(link.models.0) and models.has(link.models.1) and link.near < site.size()
  }

  claim never panics

  if weak_links.is_empty() { return "" }
  var rows: List<List<Text>> = [["Weak link", "Shared", "Near", "Why they aren't joined"]]
  for link in weak_links.sorted_by(link => model_numbers(models, link)) {
    (first, second) = model_numbers(models, link)
    rows.push([
      "{first} and {second}",
      "{link.shared}",
      site.name(link.near),
      describe(link.obstacle),
    ])
  }

  unicode.format_table(rows, [:left, :right])
}

fn model_numbers(models: Set<Id>, link: WeakLink) -> (Int, Int) {
  (a, b) = (model_number(models, link.models.0), model_number(models, link.models.1))
  (min(a, b), max(a, b))
}

fn describe(obstacle: Obstacle) -> Text {
  match obstacle {
    :too_large => "the join wouldn't fit in the memory limit"
    :joins_failed(count, last) =>
      "{count.with_noun("join", "joins")} failed, and in job {last.job} {last.setback.description}"
    :too_few_shared => "they share too few placed photographs"
    :given_up => "both have failed too many other joins"
    :only_through_left_out => "the photographs between them were left out"
    :not_reached => "the run stopped before their join"
  }
}

fn left_out(all_fates: [Fate]) -> Text {
  var counts = Map<Text, Int>()
  for fate in all_fates {
    if fate is :left_out(reason) { counts.increment(reason.description()) }
  }

  if counts.is_empty() { return "" }
  var rows: List<List<Text>> = [["Left out", "Reason"]]
  for reason, count in counts { rows.push(["{count}", reason]) }
  unicode.format_table(rows, [:right])
}

const header: List<Text> = ["photo", "stage", "status", "model", "reason", "job"]

// There's a row for each photograph in turn, which says what has really become of it.
pub spec fn are_true(rows: [List<Text>], site: Survey, plan: Planner) -> Bool {
  rows.size == 1 + site.size() and rows[0] == header and every photo in 0..site.size() {
    any fate: Fate {
      fates.is_true(site, plan.ledger.pieces, plan.misses, photo, fate)
        and tells(rows[1 + photo], site, photo, fate)
    }
  }
}

spec fn tells(row: [Text], site: Survey, photo: Photo, fate: Fate) -> Bool {
  row is [name, stage, status, model, why, job]
    and photo < site.size()
    and name == site.name(photo)
    and stage == site.stages[photo]
    and match fate {
      :placed(id) => status == "placed" and model != "" and why == "" and job == "{id}"
      :left_out(reason) =>
        status == "left out" and model == "" and why == reason.description() and why != ""
    }
}

fn photograph_rows(site: Survey, all_fates: [Fate], models: Set<Id>) -> List<List<Text>> {
  proved require all_fates.size == site.size()
  proved require every fate in all_fates {
    if fate is :placed(id) { models.has(id) }
  }

  claim never panics
  claim result.size == 1 + all_fates.size and result[0] == header
  claim every photo, fate in all_fates { tells(result[1 + photo], site, photo, fate) }

  var rows: List<List<Text>> = [header]
  for photo, fate in all_fates { rows.push(photograph_row(site, photo, fate, models)) }

  rows
}

fn photograph_row(site: Survey, photo: Photo, fate: Fate, models: Set<Id>) -> List<Text> {
  proved require photo < site.size() and if fate is :placed(id) { models.has(id) }
  claim never panics
  claim tells(result, site, photo, fate)

  (name, stage) = (site.name(photo), site.stages[photo])
  match fate {
    :placed(id) => [name, stage, "placed", "{model_number(models, id)}", "", "{id}"]
    :left_out(reason) => [
      name,
      stage,
      "left out",
      "",
      reason.description(),
      reason.job().map(id => "{id}") else "",
    ]
  }
}

fn new_sheet() -> csv.Writer { csv.Writer.for_people(',', line_ending: :lf) }

// The text has a line for each row and nothing else, and each line reads back as its row.
spec fn are_lines_of(text: [u8], rows: [List<Text>], sheet: csv.Writer) -> Bool {
  last = rows.last() else return text.is_empty()
  any start in 0..text.size {
    are_lines_of(text[..start], rows[..rows.size - 1], sheet)
      and csv.appends_row(text, text[..start], last, sheet)
  }
}

pub spec fn spells(text: [u8], rows: [List<Text>]) -> Bool {
  are_lines_of(text, rows, new_sheet())
    or (text.size >= 3
      and text[..3] == "\u{feff}".bytes
      and are_lines_of(text[3..], rows, new_sheet()))
}

fn spreadsheet(rows: [List<Text>]) -> Text {
  proved require every row in rows { row.size > 0 }
  claim spells(result, rows)

  var sheet = new_sheet()
  spec blank = sheet
  for at, row in rows {
    invariant are_lines_of(sheet.pending_text(), rows[..at], blank)

    sheet.write_row(row)
  }

  // Without a byte-order mark, Excel misreads any name that isn't ASCII.
  text = sheet.take_text()
  if text.is_ascii() { text } else { "\u{feff}{text}" }
}
